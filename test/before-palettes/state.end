
1791370767 30152 80 2 4705
