
3898019403 3117 7 2 2610
