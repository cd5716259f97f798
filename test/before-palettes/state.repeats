k5Á4{N<‚£‹vVØò¥î;ÄIàë–#Ë"ÀMmK