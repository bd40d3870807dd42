# Braids from hand moves

`braid` turns a short cycle of hand moves on three to twelve strands into an SVG: the smooth plait,
and a picture of each step. It finds the color repeat, and any strands that never get woven in.

    stet build -o braid
    ./braid examples/five.braid -o five.svg

That saves the picture, and reports on standard error:

    One cycle is 2 moves on 5 strands, and makes 4 crossings.
    The colors repeat after 5 cycles.
    Every strand is woven in.

Without `-o` the SVG is printed, and `-` reads the pattern from standard input. The plait shows whole
color repeats, unless you ask for a length, as with `--cycles 4`. examples/ has more patterns, and
examples/loose.braid is one that falls apart.

It exits with 1 for a mistake in the pattern, 2 for a wrong option or a file that can't be read, and
3 if the picture can't be written. A loose plait is still drawn, and exits with 0.

The search for loose strands has one limit: a strand that only comes free by sliding past a crossing
of two others is reported as woven in.

## Writing a pattern

    # A line that starts like this is a comment.
    title: Five-strand challah
    colors: #c8452f, gold, ivory, teal, midnight blue

    Take the leftmost strand over two and under one.
    Take the rightmost strand over one.

`colors:` has a CSS color name or code for each strand, from left to right. The title is optional.
Each line after that is one move, and together they make one cycle.

| To | Write |
|-|-|
| take an outer strand inward | `Take the leftmost strand over two and under one.`, or just `left over 2 under 1` |
| take an inner strand away from a side | `Take the second strand from the right over one.` |
| choose the direction | `Take strand 3 to the left under two.` |
| turn around partway | `Take the leftmost strand under two and back over one.` |
| name the strand that's crossed | `Take strand 4 over strand 2.`, or `ribbon 4 over ribbon two` |

**A bare number is a count.** `over 3` and `over three strands` both pass three strands. Recipes often
mean strand 3 by "over 3", and for that you have to write `over strand 3`.

The hand heads toward a named strand, and passes it and every strand on the way, all at that level.
You needn't give a direction, and a count that follows carries on the same way unless it's turned.
It's a mistake to give a direction that points away from the named strand, or to name the strand in
hand or one that doesn't exist.

A move takes one strand, so one that picks up `strands` or `ribbons` is refused. So is one with `left`
or `right` between the number and the word `strand` or `ribbon`. For "the second right strand", write
`the second from the right` or `the second strand from the right`.

Once a strand has passed another, write a direction as `back`, `to the left` or `to the right`. A bare
`left` or `right` works only before the first pass, as in `strand 3 left under 2`. After it, that
looks like a second move on the line, and is refused.

A move numbers the strands from the left, as they lie when that move begins. The report and the tags
in the pictures number them by where they started.

## What's proved, and what's tested

Proved, for any crossings:
- Packing leaves each strand going over and under the same strands, in the same order, and never puts
  two crossings that share a strand in one row.
- The color repeat that's found brings every color back to its place, and no fewer cycles do.
- Canceling leaves no pair that immediately undoes itself, and changes no strand's final place. Each
  of its steps either keeps a crossing or removes just such a pair.

Only tested:
- Reading a pattern, and turning its moves into crossings, apart from a proof that each single pass
  goes the right way and over or under as it's told. Moves in many wordings are compared with a model
  of a hand on a row of strands.
- Finding loose strands, which is compared with trying every way to split up to six strands in two.
- That the search for the repeat ends, and that the stages above are joined up correctly.
- The drawing, including that the ribbon on top is the one that's seen.
