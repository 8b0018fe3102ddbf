
2322234660 7085 13 2 3972
