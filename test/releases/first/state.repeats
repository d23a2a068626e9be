Ý&û‡¾àoãùÊ8KŸµeß¥7Çr;§¹ÔSUq«	Š+>Ã