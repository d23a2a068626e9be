
403602152 6986 11 2 4891
