
2235437937 4154 9 2 2610
