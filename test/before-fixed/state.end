
2650004470 30612 80 2 4991
