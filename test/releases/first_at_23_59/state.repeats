j-¹ֵם³/&6!iAÚמ–ƒֵ7v"»­3lL<B“Ùûהפ