
3055868408 6712 12 2 4165
