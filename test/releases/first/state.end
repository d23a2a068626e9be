
3896486530 7521 13 2 4689
