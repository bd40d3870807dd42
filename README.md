# Braids from hand moves

`braid` turns a short cycle of hand moves on three to twelve strands into an SVG: the smooth plait,
and a picture of each step. It finds the color repeat, and any strands that never get woven in.

    stet build -o braid
    ./braid examples/five.braid -o five.svg

That saves the picture, and reports on standard error:

    One cycle is 2 moves on 5 strands, and makes 4 crossings.
    The colors repeat after 5 cycles.
    Every strand is woven in.

Without `-o` the SVG is printed, and `-` reads the pattern from standard input. The plait shows whole
color repeats, unless you ask for a length from 1 to 1,000 cycles, as with `--cycles 4`. examples/ has
more patterns, and examples/loose.braid is one that falls apart.

`-o`, or `--out`, replaces an existing ordinary file only if it's empty or begins with `<svg`, as this
program's pictures do. Any other is left as it was, even through a link, and so is one that can't be
read to tell. New files, pipes and devices can be written. The rule can't guard a file that the shell
writes by `>` or `>>`.

It exits with 1 for a mistake in the pattern, 2 for a wrong option, a file that can't be read or one
that it won't overwrite, and 3 if the picture can't be written. A loose plait is still drawn, and exits
with 0.

The search for loose strands has one limit: a strand that only comes free by sliding past a crossing
of two others is reported as woven in. That can hide a plait that untangles completely. On three
strands, `left over 2` three times and then `left under 2` three times twists a rope and untwists it,
but the report says "Every strand is woven in."

## Writing a pattern

    # A line that starts like this is a comment.
    title: Five-strand challah
    colors: #c8452f, gold, ivory, teal, midnight blue

    Take the leftmost strand over two and under one.
    Take the rightmost strand over one.

`colors:` has a CSS color name or a code, such as `#c8452f` or `rgb(200, 69, 47)`, for each strand from
left to right. The title is optional. Each line after that is one move, and together they make one cycle.

| To | Write |
|-|-|
| take an outer strand inward | `Take the leftmost strand over two and under one.`, or just `left over 2 under 1` |
| take an inner strand away from a side | `Take the second strand from the right over one.` |
| choose the direction | `Take strand 3 to the left under two.` |
| turn around partway | `Take the leftmost strand under two and back over one.` |
| name the strand that's crossed | `Take strand 4 over strand 2.`, or `ribbon 4 over ribbon two` |

**A bare number after `over` or `under` is a count.** `over 3` and `over three strands` both pass three
strands. Recipes often mean strand 3 by "over 3", and for that you have to write `over strand 3`.

The hand heads toward a named strand, and passes it and every strand on the way, all at that level.
You needn't give a direction, and a count that follows carries on the same way unless it's turned.
It's a mistake to give a direction that points away from the named strand, or to name the strand in
hand or one that doesn't exist.

A move takes one strand, so one that picks up `strands` or `ribbons` is refused. So is one with `left`
or `right` between the number and the word `strand` or `ribbon`. For "the second right strand", write
`the second from the right` or `the second strand from the right`.

In a pick-up, a spelled number from `two` to `twelve` has to come straight after `strand` or `ribbon`.
"Take two from the left" could mean two strands, so it's refused: for the second one, write `Take strand
two from the left`. `Take one from the right` works. **A number in digits in a pick-up always names one
strand, and is never a count,** so `2 from left over 2` moves just the second strand.

An ordinal can't be followed by a bare `left` or `right`, even after a comma. For "the second right",
write `the second from the right` to count from that side, or `the second to the right` for a direction.

Once a strand has passed another, write a direction as `back`, `to the left` or `to the right`. A bare
`left` or `right` works only before the first pass, as in `strand 3 left under 2`. After it, that
looks like a second move on the line, and is refused.

A direction goes before its `over` or `under`, so `over one to the left, then under one` is refused
unless the strand was going left anyway. `strand 3 from right to left` is refused, since `from the right`
counts the strands from that side.

A direction that could be a second strand is refused too, as in `and the right`, `the back strand` or
`then take the strand to the right`. Each `over` or `under` needs its count or strand straight after it.

A move numbers the strands from the left, as they lie when that move begins. The report and the tags
in the pictures number them by where they started.

## What's proved, and what's tested

Proved, for three to twelve strands and any moves:
- **Moves.** Once a move has been read, the strand that's picked up goes over and under exactly the
  strands that it says, in order, and nothing else crosses. It's refused at that stage just if it
  would run off the edge. Heading for a named strand passes that strand last, provided that the reader
  has kept track of where the hand is. Reading the words is only tested.
- **Canceling** only strikes out pairs that immediately undo each other, and leaves no such pair. No
  strand ends up in another place, and no twist is lost, added or flipped.
- **Packing** leaves each strand going over and under the same strands, in the same order, and never
  puts two crossings that share a strand in one row.
- **The color repeat** brings every color back to its place, and no fewer cycles do. Telling which
  color a name stands for is only tested.
- **Loose strands.** The search looks at just the crossings that are left in the middle of a plait of
  any length. It finds that the plait holds together exactly when, by those crossings, no set of
  strands can be lifted off the rest, and it finds each group, each loose layer with its depth, and
  the main weave. This is about which strand goes over which, so it has the limit that's given above.
- **The plait** that's handed to the drawing and the report is made of those answers: its rows are the
  pattern's own cycles, canceled and packed. It has as many cycles as `--cycles` asks for, or else a
  whole number of color repeats. Working it out always ends, including the searches for the repeat and
  for loose strands. That a cycle has all of the moves, in their order, is only tested.
- **Saving** comes only after the pattern has been read without a mistake, and `--out` has been seen to
  be no ordinary file, an empty one or one that begins with `<svg`. No other file is saved. What
  another program puts there between that look and the end of the save isn't guarded. That those files
  do get written, and the exit code for the rest, are only tested.

The proofs are about runs that don't crash or run out of memory. Indexes and sums are checked as the
program runs, and so is that every crossing still lies between two of the plait's strands after canceling
and packing.

Only tested:
- Reading a pattern. Moves in many wordings are compared with a model of a hand on a row of strands.
- The drawing. The tests read the SVG that the command saves, follow each ribbon from tag to tag in the
  plait and in every step, and compare the one that's seen at each crossing with what the hands did.
  They use their own reader of SVG, and not a browser.
- The report's words and numbers, and the order of its layers.
- That each crossing is packed as high as it can go, and that the default length is the least that
  gives 18 rows.
- That a crash or a failing disk leaves the old picture or the new one.

Loose strands are also compared with trying every way to split up to twelve strands in two.
