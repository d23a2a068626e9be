
3263483850 8106 12 2 5625
