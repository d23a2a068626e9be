e	ø Z[@º4ƒç‘]ëÚÃºÚ˜ÞØàA‰e*‘ÃEgÔî