Μh0ύP•ΈΜνυGζ£ρΝR1 =<υ΄x“HΖ £ν