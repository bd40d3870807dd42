title: Five-strand challah
colors: #c8452f, #f0b429, ivory, #2a8c82, #27406b

Take the leftmost strand over two and under one.
Take the rightmost strand over one.
