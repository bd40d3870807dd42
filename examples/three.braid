title: The everyday plait
colors: crimson, gold, teal

Take the leftmost strand over one.
Take the rightmost strand over one.
