title: Twelve-strand chevron
colors: #27406b, #2a8c82, #9fd3c7, ivory, #f0b429, #c8452f, #c8452f, #f0b429, ivory, #9fd3c7, #2a8c82, #27406b

Take the leftmost strand over one, under two and over two.
Take the rightmost strand under two, over two and under two.
