ËÆåÖóÂ<åÙ™Þóf 
¼à™à[Ld¥6h¬kI›ø¿W-h