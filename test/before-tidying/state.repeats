;÷cªUl°a Fóoñ½Pl1il€O_JíãÆ‚Në„