# Notes

## Open questions
None.

## Rules that must always hold
1. A move is read as README.md describes, or else it's refused. The strand that it names is the one that
   moves, and that goes over and under exactly the strands that it says.
2. The plait is the braid that the hands make from the set-up, the cycles and the finish. Only crossings
   that undo each other are canceled, and no such pair is left, even at a join.
3. Packing the crossings never changes which strand lies on top, and the picture shows that one on top.
4. The color repeat is the exact smallest number of cycles that bring back the order in which the
   set-up leaves the colors.
5. Groups that never cross, and strands that always lie above the rest, are reported as loose, and a
   plait that holds together isn't. Only the cycle weaves a strand in, and the right ribbon is named,
   wherever the set-up moved it.
6. A run gives the same plait and report as its moves written out in full.
7. Neither a step number nor the kind of line break ever changes the picture or the report.
8. Every caption, pasted as a move, makes the move that it pictures.
9. No picture is written of a plait that has more than 50,000 crossings before canceling.
10. `--out` never changes an existing file that has anything in it, unless that file begins as a picture
    does.

## Other rules
Reading a pattern:
- `end` takes no full stop, though a move may.
- `title:` may stand anywhere, even in a part or a run.
- For moves above the first heading, the line at fault is the first of them. For a heading or a run
  inside a run, it's the inner line. Each message gives the other line too.
- A step number may have leading zeros, as in `01.`. `Step` needs a space or a tab after it.
- A bare number that's followed by `take`, `bring`, `the`, `and` or `then` is a step number. So
  `2 Take the strand from the right over one.` is refused, as it would be without the 2.
- A bare number that's followed by a space and a comma never names the strand. It's a step number in
  `2 , Take the leftmost strand over one.`, but `2 , right over 1` is refused, as `2 right over 1` is.
- If a line that begins like `2 right` can be made neither way, the message takes the 2 for a step number.

The plait and the report:
- Two crossings undo each other even if something unrelated happens between them, as long as nothing
  touched either strand. That holds from one cycle into the next too.
- Crossings that the next cycle undoes don't weave a strand in, since they survive only at the two
  ends of the plait.
- A woven plait on top of one stray strand is reported as that strand lying beneath, and only that strand
  is dashed. If two sets of strands that hold each other tie for largest, every strand is loose.
- Ribbons of the same color count as alike in the repeat, however the color is spelled.
- Without `--cycles`, the plait has the fewest whole color repeats that give it 18 rows of crossings,
  not counting the set-up, the finish or those that cancel between cycles.

The picture:
- Step pictures show each move as the hand makes it, with nothing canceled.
- Of two separate groups, the one with fewer crossings finishes early and hangs straight.
- The SVG is built in memory, which takes about 4 KB a crossing, and up to 60 KB a step picture.
- `--out /dev/stdout` is a link like any other, so it's refused if standard output is an ordinary file
  that already holds something other than a picture.
- A command that fails doesn't change an earlier picture.
