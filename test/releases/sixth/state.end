
307470432 23503 54 2 5674
