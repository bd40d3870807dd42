# Braids from hand moves

`braid` turns a short cycle of hand moves on three to twelve strands, with any set-up and finish, into
an SVG: the smooth plait, and a picture of each step. It finds the color repeat, and any strands that
never get woven in.

    stet build -o braid
    ./braid examples/five.braid -o five.svg

That saves the picture, and reports on standard error:

    One cycle is 2 moves on 5 strands, and makes 4 crossings.
    The colors repeat after 5 cycles.
    Every strand is woven in.

Without `-o` the SVG is printed, and `-` reads the pattern from standard input. The plait shows whole
color repeats, unless you ask for a length from 1 to 1,000 cycles, as with `--cycles 4`. examples/ has
more patterns: examples/loaf.braid has a set-up, and examples/loose.braid is one that falls apart.

A plait may have 50,000 crossings before canceling, counting the set-up, every cycle that's drawn and
the finish. A longer one is refused, and no picture is written. The default length isn't shortened to
fit, but you can ask for fewer cycles with `--cycles`.

`-o`, or `--out`, replaces an existing ordinary file only if it's empty or begins with `<svg`, as this
program's pictures do. Any other is left as it was, even through a link, and so is one that can't be
read to tell. New files, pipes and devices can be written. The rule can't guard a file that the shell
writes by `>` or `>>`.

It exits with 1 for a mistake in the pattern or a plait that's too long, 2 for a wrong option, a file
that can't be read or one that it won't overwrite, and 3 if the picture can't be written. A loose plait
is still drawn, and exits with 0.

The search for loose strands has one limit: a strand that only comes free by sliding past a crossing
of two others is reported as woven in. That can hide a plait that untangles completely. On three
strands, `left over 2` three times and then `left under 2` three times twists a rope and untwists it,
but the report says "Every strand is woven in."

## Writing a pattern

    # A line that starts like this is a comment.
    title: Five-strand challah
    colors: #c8452f, gold, ivory, teal, midnight blue

    Take the leftmost strand over two and under one.
    Take the rightmost strand over one.

`colors:` has a CSS color name or a code, such as `#c8452f` or `rgb(200, 69, 47)`, for each strand from
left to right. The title is optional. Each line after that is one move, and together they make one cycle,
unless you add the headings or runs that are described below.

A line ends at a line feed, a carriage return, a vertical tab, a form feed, U+0085, U+2028 or U+2029,
anywhere in a pattern. A carriage return followed by a line feed is one break. Messages count lines in
the same way. A line that begins with `#` is always a comment, even `#1 Take the leftmost strand over two.`

| To | Write |
|-|-|
| take an outer strand inward | `Take the leftmost strand over two and under one.`, or just `left over 2 under 1` |
| take an inner strand away from a side | `Take the second strand from the right over one.` |
| choose the direction | `Take strand 3 to the left under two.` |
| set the direction apart | `Take the third strand from the right, and bring it to the left over one.` |
| turn around partway | `Take the leftmost strand under two and back over one.` |
| name the strand that's crossed | `Take strand 4 over strand 2.`, or `ribbon 4 over ribbon two` |

**A bare number after `over` or `under` is a count.** `over 3` and `over three strands` both pass three
strands. Recipes often mean strand 3 by "over 3", and for that you have to write `over strand 3`.

The hand heads toward a named strand, and passes it and every strand on the way, all at that level.
You needn't give a direction, and a count that follows carries on the same way unless it's turned.
It's a mistake to give a direction that points away from the named strand, or to name the strand in
hand or one that doesn't exist.

A move takes one strand, so one that picks up `strands` or `ribbons` is refused. So is one with `left`
or `right` between the number and the word `strand` or `ribbon`. For "the second right strand", write
`the second from the right` or `the second strand from the right`.

In a pick-up, a spelled number from `two` to `twelve` has to come straight after `strand` or `ribbon`.
"Take two from the left" could mean two strands, so it's refused: for the second one, write `Take strand
two from the left`. **A number in digits in a pick-up always names one strand, and is never a count,** so
`2 from left over 2` moves just the second strand.

A spelled `one` in a pick-up has to come straight after `strand` or `ribbon`, or straight before `from`,
`strand from` or `ribbon from`. So `Take strand one to the right` and `Take the one from the right` work,
but "Take the one to the right" and "Take one strand to the right" are refused.

An ordinal can't be followed by a bare `left` or `right`, even after a comma. For "the second right",
write `the second from the right` to count from that side, or `the second to the right` for a direction.

Once a strand has passed another, write a direction as `back`, `to the left` or `to the right`. A bare
`left` or `right` works only before the first pass, as in `strand 3 left under 2`. After it, that
looks like a second move on the line, and is refused.

A direction goes before its `over` or `under`, so `over one to the left, then under one` is refused
unless the strand was going left anyway.

`strand 3 from right to left` is refused, since `from the right` counts the strands from that side. So is
`from the right to the left`, with either `the` or both, even after an ordinal. Write `to the left` for
just a direction. `From the right, to the left`, with its comma, counts from the right, and `from the left
to the right` needs no comma.

A direction that could be a second strand is refused too, as in `and the right`, `the back strand` or
`then take the strand to the right`. Each `over` or `under` needs its count or strand straight after it.

A move numbers the strands from the left, as they lie when that move begins. The report and the tags
in the pictures number them by where they started, before any set-up.

Each step's caption is the program's own wording of the move, and can be pasted as a move. An inner
strand's sets the direction apart: "Take the third strand from the left, and bring it to the left over
one." `it` is read only in `bring it to`, straight after the pick-up.

### Step numbers

A move's line may begin with a step number, from 1 to 999 in digits. `Step` may come before it, in any
letter case, and `.`, `)` or `:` straight after it. Spaces or tabs then set it apart from the move. These
are all the same move:

    1. Take the leftmost strand over one.
    12) Take the leftmost strand over one.
    Step 3: Take the leftmost strand over one.
    4 Take the leftmost strand over one.

The number is only your label, and works in any part or run. Numbers may repeat, come in any order, and
be left off some moves. The sheet numbers its step pictures straight through from 1, and messages give
the line of the pattern.

Only a move takes a step number. It's a mistake to put one before a heading, a run's opening line, `end`,
`title:` or `colors:`, or to put nothing after it.

**A bare number at the start of a line can also name a strand,** as it does in `2 from left over 2`.
Before `left` or `right` it could be either. If the line can be made both ways, as `2 right over 1` can,
it's refused: write `2. right over 1` for the rightmost strand, or `strand 2 right over 1` for the second.
Otherwise it's read the one way that works, so `1 left over 1` is step 1, since strand 1 can't go left.

Apart from its step number, a move can't open with a number that's followed by a comma, `take`, `bring`,
`the`, `and` or `then`, since that number may only count the step. It makes no difference whether it's in
digits, spelled or an ordinal, or comes after a step number or an opening `and` or `then`. So `Second,
take the strand from the left over one.` and `2,right over 1` are refused. Write `2.` for a step number,
or name the strand as in `Second strand from the left over one.` or `strand 2 right over 1`.

### A set-up and a finish

    title: Six-strand loaf
    colors: crimson, crimson, crimson, ivory, ivory, ivory

    set-up:
    Take strand 6 over strand 1.

    cycle:
    Take strand 2 over strand 6.
    Take strand 1 over strand 3.
    Take strand 5 over strand 1.
    Take strand 6 over strand 4.

After the colors, the headings `set-up:` (or `setup:`), `cycle:` and `finish:` may each stand alone on a
line, once, in that order. A pattern with any heading needs `cycle:`, has no move above its first
heading, and has a move in each part that it names.

The plait is the set-up once, the cycles, and the finish once, and its heading says which of them it
shows. Crossings cancel and pack across the joins too. `--cycles` and the default length count only the
cycles. The loaf's report is:

    The set-up is 1 move, and makes 5 crossings.
    One cycle is 4 moves on 6 strands, and makes 12 crossings.
    The colors repeat after 1 cycle.
    Every strand is woven in.

A finish adds a line like the set-up's, just before the color repeat. The lines on canceling are about
the cycle alone. The color repeat is the fewest cycles that bring back the order in which the set-up
leaves the colors. Only the cycle weaves a strand in, since the set-up and the finish hold just the ends.

The steps are numbered straight through, under a heading for each part. The cycle's pictures start where
the set-up leaves the ribbons, and the finish's start where the last cycle that's drawn leaves them.

### Runs

    3 times:
      Take the leftmost strand over one.
      Take the rightmost strand over one.
    end

The moves of a run are made that many times in all, and the plait and the report are the same as if
they were written out in full. The count is 2 to 100 in digits, or `two` to `twelve`. A run needs a move,
and can't hold a heading or another run. It may be in any part, or in a pattern without headings, and
you needn't indent it.

A run's moves are pictured once, as first made, beside a bar and under a note such as "Repeat steps 1
to 2. Make them 3 times in all." The next picture starts where the whole run leaves the ribbons.

Headings, counts, `times` and `end` may be in any letter case. A mistake's message names the line at
fault, if there is one. For an empty part, or an empty or unclosed run, that's the line that opened it.

## What's proved, and what's tested

The proofs start from the pattern as the program has read it. Reading it is only tested, and so are the
drawing and the report's words.

Proved, for three to twelve strands and any moves:
- **Moves.** The strand that's picked up goes over and under exactly the strands that the move says, in
  order, and nothing else crosses. A move that has been understood is refused exactly when it would run
  off the edge. A hand that heads for a named strand passes that strand last. Keeping track of where it
  sets off from is only tested.
- **Step numbers.** If the words after a step number make a move, the line is read as that move or
  refused. Likewise, a move that begins with its strand's number, such as `2 from left over 2`, is read
  as that move or refused. This doesn't cover a move with a mistake in it, which a bare number can hide:
  `left over 1 back under 2` runs off the edge, but `4 left over 1 back under 2` moves strand 4 of five.
  Finding the number, which lines are refused, and that the picture and the report come out the same,
  are only tested.
- **Runs.** A run makes the same crossings as its moves written out in full, and counts as the same
  number of moves and crossings.
- **Canceling** only strikes out pairs that immediately undo each other, and leaves no such pair. No
  strand ends up in another place, and no twist is lost, added or flipped.
- **Packing** leaves each strand going over and under the same strands, in the same order, and never
  puts two crossings that share a strand in one row.
- **The color repeat** brings every color back to where the set-up left it, and no fewer cycles do.
- **Loose strands.** The plait is found to hold together exactly when no set of strands can be lifted
  off the rest. Each separate group is found, and each loose layer, with whether it lies above, between
  or beneath. The largest set of strands that hold each other isn't counted as loose, unless there's a
  tie. All this goes by which strand lies over which in the middle of a long plait, after canceling, so
  it misses a strand that only comes free by sliding, as in the untwisted rope above. A set-up changes
  only which ribbons are named, and the finish plays no part.
- **The plait** that's handed to the drawing and the report is made of those answers: its rows are the
  pattern's own set-up, cycles and finish, canceled and packed, with no undoing pair left, even at a
  join. It has as many cycles as `--cycles` asks for, or else a whole number of color repeats. Working
  it out always ends, including the searches for the repeat and for loose strands.
- **The limit.** No plait is worked out that has more than 50,000 crossings before canceling, and with
  `--cycles` no other is refused. That the default length is refused only when it's too long, and that
  a refusal is prompt, are only tested.
- **Saving.** Nothing is saved if the pattern is refused or its plait is too long, and no file is saved
  but the one that `--out` names. An existing ordinary file is replaced only after it has been seen to be
  empty or to begin with `<svg`, whichever program made it. What another program puts there between that
  look and the end of the save isn't guarded. That the picture does get saved, and the exit codes, are
  only tested.

The proofs hold as long as the program doesn't crash or run out of memory. Indexes and sums are checked
as it works, and so is that every crossing still lies between two of the plait's strands after canceling
and packing.

Only tested:
- Reading a pattern: what a move's words mean, which color a name stands for, each run's count, and that
  every move is kept, in order, in the right part and run. Moves in many wordings are compared with a
  model of a hand on a row of strands. Every arrangement of up to six headings, moves, run openings and
  `end`s is compared with the rules, and each kind of line break with a line feed.
- The captions: that each can be pasted as the move that it pictures, and that none is cut off or
  overlaps anything, going by an estimate of a wide font.
- The drawing. The tests read the SVG that the command saves, follow each ribbon from tag to tag in the
  plait and in every step, and compare the one that's seen at each crossing with what the hands did.
  They also read which steps each run's bar stands beside. They use their own reader of SVG, and not a
  browser.
- The report's words and numbers, and the order of its layers.
- That each crossing is packed as high as it can go, and that the default length is the least that
  gives 18 rows.
- That a crash or a failing disk leaves the old picture or the new one.

Loose strands are also compared with trying every way to split up to twelve strands in two.
