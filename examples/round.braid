title: Four-strand round braid
colors: navy, white, white, navy

Take the leftmost strand under two and back over one.
Take the rightmost strand under two and back over one.
