
2345234989 14895 17 2 5856
