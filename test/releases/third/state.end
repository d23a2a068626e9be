
4181197323 7406 6 3 6843

