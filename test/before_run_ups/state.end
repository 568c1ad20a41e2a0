
3762578780 3255 7 2 2210
