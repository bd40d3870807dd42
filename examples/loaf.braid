title: Six-strand loaf
colors: crimson, crimson, crimson, ivory, ivory, ivory

set-up:
Take strand 6 over strand 1.

cycle:
Take strand 2 over strand 6.
Take strand 1 over strand 3.
Take strand 5 over strand 1.
Take strand 6 over strand 4.
