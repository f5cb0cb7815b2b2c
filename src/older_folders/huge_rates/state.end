
960527811 4164 9 2 2610
