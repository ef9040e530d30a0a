// Labels and measures the connected regions of a black-and-white image, for a program in C.
