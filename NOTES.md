# Notes

## Open questions
None.

## Rules that must always hold
1. The strand that I name is the one that moves, and it goes over and under exactly the strands that
   I said, or else the line is refused.
2. Only crossings that undo each other are canceled, and no such pair is left.
3. Packing the crossings never changes which strand lies on top.
4. The color repeat is the exact smallest number of cycles that bring back the order in which the
   set-up leaves the colors.
5. Groups that never cross, and strands that always lie above the rest, are reported as loose, and a
   plait that holds together isn't. Only the cycle weaves a strand in.
6. The picture shows on top the ribbon that is on top.
7. Every move in the forms that README.md gives is either read as described there or refused. None is
   drawn as some other move.
8. `--out` never changes an existing file that has anything in it, unless that file begins as a picture
   does.
9. The plait is the braid that my hands make from the set-up, the cycles and the finish, with no undoing
   pair left, even at a join.
10. A run gives the same plait and report as its moves written out in full.
11. The right ribbon is called loose, wherever the set-up moved it.
12. No picture is written of a plait that has more than 50,000 crossings before canceling.
13. A step number never changes the picture or the report that's made.
14. Every caption, pasted as a move, makes the move that it pictures.
15. The kind of line break never changes the picture or the report.

## Other rules
- "The second from the right strand" is refused, though its meaning is plain, since it has "right"
  between the number and "strand".
- "Over strands 2" is refused, since it could be a slip for "strand 2" or for "2 strands".
- Two crossings undo each other even if something unrelated happens between them, as long as nothing
  touched either strand. That holds from one cycle into the next too.
- A strand is loose if it always lies beneath the rest, or between two layers, and so are several
  strands that lie above or beneath as one.
- Crossings that the next cycle undoes don't weave a strand in, since they survive only at the two
  ends of the plait.
- Ribbons of the same color count as alike in the repeat, however the color is spelled. The repeat is
  about the order of the colors across the plait after whole cycles.
- The main weave is the largest set of strands that hold each other. It's never named as a loose
  layer or dashed, so a woven plait on top of one stray strand is reported as that strand lying
  beneath. If two sets tie for largest, every strand is loose.
- Step pictures show each move as the hand makes it, with nothing canceled. Their captions are the
  program's own wording of the move, to show how it was understood. No caption is cut off or overlaps
  anything.
- Without `--cycles`, the plait has the fewest whole color repeats that give it 18 rows of crossings,
  not counting the set-up, the finish or those that cancel between cycles.
- Each crossing is packed as high as it can go, so of two separate groups, the one with fewer
  crossings finishes early and hangs straight.
- A see-through color is refused, since it would hide which ribbon is on top.
- `--out /dev/stdout` is a link like any other, so it's refused if standard output is an ordinary file
  that already holds something other than a picture.
- A command that fails leaves an earlier picture as it was.
- The SVG is built in memory, which takes about 4 KB a crossing, and up to 60 KB a step picture.
- `end` takes no full stop, though a move may.
- `title:` may stand anywhere, even in a part or a run.
- For moves above the first heading, the line at fault is the first of them. For a heading or a run
  inside a run, it's the inner line. Each message gives the other line too.
- A step number may have leading zeros, as in `01.`. `Step` needs a space or a tab after it.
- A bare number that's followed by `take`, `bring`, `the`, `and` or `then` is a step number. So
  `2 Take the strand from the right over one.` is refused, as it would be without the 2.
- If a line that begins like `2 right` can be made neither way, the message takes the 2 for a step number.
- A number that's followed by a space and then a comma can still be a step number, as in
  `2 , Take the leftmost strand over one.` It never names the strand, and `2 , right over 1` is refused
  just as `2 right over 1` is.
- A number still opens a move after any run of `and`, `then` and commas, so `And then, second, take…` is
  refused.
