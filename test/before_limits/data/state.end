
3512671028 1935590 213 2 3972
