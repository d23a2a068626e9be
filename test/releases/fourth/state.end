
1550404151 7628 12 2 5424
