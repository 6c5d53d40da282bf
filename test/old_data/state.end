
691633963 16241 31 2 8231
