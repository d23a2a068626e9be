
4030641344 12395 11 4 8639
