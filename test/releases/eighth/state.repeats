ƒ#σφ>Fα0¥(΅s£Β–>•*m„I ½ƒςV*s­R