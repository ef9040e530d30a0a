# blobs

A library for C programs that labels and measures the connected regions of a black-and-white image.
