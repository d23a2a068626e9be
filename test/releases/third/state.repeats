1ô0]¤ª4ÉÙbþÝvÞ\+”kØpjLé
¤„Û8%§J#‡