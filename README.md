# Braids from hand moves

`braid` draws a plait of three to twelve strands from the moves that your hands make. You write down the
ribbons' colors and one cycle of moves, much as you'd say them to a pupil. It makes an SVG picture that
shows the smooth plait and each step. It also tells you how soon the colors repeat, and whether any strand
never gets woven in.

## Drawing a plait

This is a whole pattern. It's in the file examples/three.braid.

    title: The everyday plait
    colors: crimson, gold, teal

    Take the leftmost strand over one.
    Take the rightmost strand over one.

Build the program once, and then give it the pattern:

    stet build -o braid
    ./braid examples/three.braid -o three.svg

That saves the picture as three.svg, which you can open in a browser, and prints this report:

    One cycle is 2 moves on 3 strands, and makes 2 crossings.
    The colors repeat after 3 cycles.
    Every strand is woven in.

There are more patterns in examples/. examples/loaf.braid has a set-up, and examples/loose.braid is a
plait that falls apart. If one of yours is refused, look it up under
[When a pattern is refused](#when-a-pattern-is-refused). Before you rely on a report, read the
[limits](#limits).

## Writing a pattern

The `colors:` line comes before the moves, and gives a color for each strand from left to right. A color
is a CSS name such as `gold` or `midnight blue`, or a code such as `#c8452f` or `rgb(200, 69, 47)`. The
title is optional. Each line after the colors is one move, and together they make one cycle, unless you
add the parts or runs that are described below.

A line that begins with `#` is always a comment, even `#1 Take the leftmost strand over two.`

### Moves

A move picks up one strand, and says what it goes over and under.

| To | Write |
|-|-|
| take an outer strand inward | `Take the leftmost strand over two and under one.`, or just `left over 2 under 1` |
| take an inner strand away from a side | `Take the second strand from the right over one.` |
| choose the direction | `Take strand 3 to the left under two.`, or just `strand 3 left under 2` |
| set the direction apart | `Take the third strand from the right, and bring it to the left over one.` |
| turn around partway | `Take the leftmost strand under two and back over one.` |
| name the strand that's crossed | `Take strand 4 over strand 2.`, or `ribbon 4 over ribbon two` |

A move numbers the strands from the left, as they lie when that move begins. The report and the tags
in the pictures number them by where they started, before any set-up.

**A bare number after `over` or `under` is a count.** `over 3` and `over three strands` both pass three
strands. Recipes often mean strand 3 by "over 3", and for that you have to write `over strand 3`.

**A number in digits in a pick-up always names one strand, and is never a count.** So `2 from left over 2`
moves just the second strand.

When you name the strand that's crossed, the hand heads toward it, and passes it and every strand on the
way, all at that level. You needn't give a direction, and a count that follows carries on the same way
unless you turn it.

Each step's caption is the program's own wording of the move, so it shows you how the move was understood.
You can paste any caption into a pattern as a move.

### Parts: a set-up and a finish

    title: Six-strand loaf
    colors: crimson, crimson, crimson, ivory, ivory, ivory

    set-up:
    Take strand 6 over strand 1.

    cycle:
    Take strand 2 over strand 6.
    Take strand 1 over strand 3.
    Take strand 5 over strand 1.
    Take strand 6 over strand 4.

The headings `set-up:` (or `setup:`), `cycle:` and `finish:` divide the moves into parts, and may be in any
letter case. The plait is the set-up once, the cycles, and the finish once, and its heading says which of
them it shows. The loaf's report is:

    The set-up is 1 move, and makes 5 crossings.
    One cycle is 4 moves on 6 strands, and makes 12 crossings.
    The colors repeat after 1 cycle.
    Every strand is woven in.

A finish adds a line like the set-up's, just before the color repeat. The color repeat is the fewest cycles
that bring back the order in which the set-up leaves the colors. Only the cycle weaves a strand in, since
the set-up and the finish hold just the ends.

In any plait, crossings that undo each other are canceled, and independent ones are packed side by side.
That happens across the joins between parts too, but the report's lines on canceling are about the cycle
alone.

The steps are numbered straight through, under a heading for each part. The cycle's pictures start where
the set-up leaves the ribbons, and the finish's start where the last cycle that's drawn leaves them.

### Runs

    3 times:
      Take the leftmost strand over one.
      Take the rightmost strand over one.
    end

The moves of a run are made that many times in all, and the plait and the report are the same as if they
were written out in full. The count is 2 to 100 in digits, or `two` to `twelve`. The count, `times` and
`end` may be in any letter case. A run may be in any part, or in a pattern without headings, and you
needn't indent it.

A run's moves are pictured once, as first made, beside a bar and under a note such as "Repeat steps 1
to 2. Make them 3 times in all." The next picture starts where the whole run leaves the ribbons.

### Step numbers

A move's line may begin with a step number, from 1 to 999 in digits. `Step` may come before it, in any
letter case, and `.`, `)` or `:` straight after it. Spaces or tabs then set it apart from the move. These
are all the same move:

    1. Take the leftmost strand over one.
    12) Take the leftmost strand over one.
    Step 3: Take the leftmost strand over one.
    4 Take the leftmost strand over one.

The number is only your label, and works in any part or run. Numbers may repeat, come in any order, and
be left off some moves. The sheet numbers its step pictures straight through from 1, and messages give
the line of the pattern.

**A bare number at the start of a line can also name a strand,** as it does in `2 from left over 2`.
Before `left` or `right` it could be either. If the line can be made both ways, it's refused. Otherwise
it's read the one way that works, so `1 left over 1` is step 1, since strand 1 can't go left.

That can hide a mistake. `left over 1 back under 2` runs off the edge, but `4 left over 1 back under 2`
moves strand 4 of five. A number with a mark, such as `4.`, is always a step number.

## When a pattern is refused

The program refuses a mistake, or a wording that could mean two things, and draws nothing. Its message
names the line at fault, if there is one. The examples here are on six strands.

### Picking up a strand

| This is refused | Because | Write instead |
|-|-|-|
| `Take the two left strands over one.` | A move takes one strand, so it can't pick up "strands" or "ribbons". | Give each strand a move of its own. |
| `Take two from the left over one.` | It could mean two strands. A spelled number from "two" to "twelve" has to come straight after "strand" or "ribbon". | `Take strand two from the left over one.` |
| `Take the one to the right over one.` or `Take one strand to the right over one.` | It could mean any strand. "One" has to come straight after "strand" or "ribbon", or straight before "from", "strand from" or "ribbon from". | `Take strand one to the right over one.` or `Take the one from the right over one.` |
| `Take the second right strand over one.` or `Take the second from the right strand over one.` | "Left" or "right" can't come between the number and "strand" or "ribbon". | `Take the second strand from the right over one.` |
| `Take the second right over one.` | The side could be where to count from, or where to go. An ordinal can't be followed by a bare "left" or "right", even after a comma. | `Take the second from the right over one.` or `Take the second to the right over one.` |
| `Take strand 3 from right to left over one.` | "From the right" counts the strands from that side. This is refused with either "the" or both, even after an ordinal. "From the left to the right" is accepted. | For just a direction, `Take strand 3 to the left over one.` To count from the right, add a comma: `Take strand 3 from the right, to the left over one.` |

### Going over and under

| This is refused | Because | Write instead |
|-|-|-|
| `Take strand 3 over one.` | An inner strand could go either way. | `Take strand 3 to the left over one.` |
| `left over 6` | The strand would run off the edge. | `left over 5` or `left over strand 6` |
| `left over 2, left under 1` | It looks like two moves. A bare "left" or "right" is a direction only before the first pass. | Give each move its own line, or turn the strand with `left over 2, back under 1` or `left over 2, to the left under 1`. |
| `Take the left and the right over one.`, `left over 2, the back strand under 1` or `left over 2, then take the strand to the right over 1` | The direction could be a second strand. | Give each move its own line, or write the direction as just "back", "to the left" or "to the right". |
| `Take strand 3 from the left over one to the left, then under one.` | A direction goes before its "over" or "under". A late one is accepted only if the strand was going that way anyway. | `Take strand 3 to the left over one, then under one.` |
| `left over, then under 1` | Each "over" or "under" needs its count or strand straight after it. | `left over 1, then under 1` |
| `left over strands 2` | It could be a slip for a strand or for a count. | `left over strand 2` or `left over 2 strands` |
| `Take strand 3 to the right over strand 1.` | The direction points away from the named strand. | `Take strand 3 over strand 1.` |
| `Take strand 3 over strand 3.` or `Take strand 3 over strand 7.` | A strand can't cross itself, or one that doesn't exist. | Name another strand, counting as they lie when the move begins. |
| `Take strand 1 over strand 3, and bring it to the left under one.` | "It" could be the strand that was passed. That word is read only in "bring it to", straight after the pick-up. | `Take strand 1 over strand 3, and back under one.` |

### Numbers at the start of a line

| This is refused | Because | Write instead |
|-|-|-|
| `2 right over 1` | The move can be made whether the 2 numbers the step or the strand. | `2. right over 1` for the rightmost strand, or `strand 2 right over 1` for the second. |
| `Second, take the strand from the left over one.` or `2,right over 1` | The number may only count the step. The whole rule is below. | `2. Take the leftmost strand over one.` for a step, or `Second strand from the left over one.` for a strand. |
| `2. 3 times:`, `2. end` or `Step 2:` | Only a move takes a step number. A heading, a run's opening line, "end", "title:" and "colors:" take none, and a number can't stand alone. | Leave the number off. |

Apart from its step number, a move can't open with a number that's followed by a comma, `take`, `bring`,
`the`, `and` or `then`. It makes no difference whether that number is in digits, spelled or an ordinal, or
whether it comes after a step number or any mix of `and`, `then` and commas.

### Colors, parts and runs

| This is refused | Write instead |
|-|-|
| A see-through color, which would hide which ribbon is on top | Use a solid color. |
| A move, a heading or a run above the colors | Put the `colors:` line first. |
| A move on the same line as a heading or a run's count | Put the moves on the lines below. |
| A heading that's given twice, or out of order | Give each at most once, in the order `set-up:`, `cycle:`, `finish:`. |
| Headings with no `cycle:` among them | Put the moves that repeat under `cycle:`. |
| A move above the first heading | Put it under the heading of its part. |
| A part or a run with no moves | Give it a move, or remove it. The message names the line that opened it. |
| A run that's never closed | Add `end` below its last move. The message names the line that opened it. |
| A heading or another run inside a run | Close the run first, or write the inner run's moves out in full. |

## The command

    braid PATTERN [-o FILE] [--cycles N]

`PATTERN` is a file, or `-` to read the pattern from standard input. A line of it ends at a line feed, a
carriage return, a vertical tab, a form feed, U+0085, U+2028 or U+2029. A carriage return followed by a
line feed is one break. Messages count lines in the same way.

`--cycles` asks for a length from 1 to 1,000 cycles. Without it, the plait shows whole color repeats.
Neither length counts the set-up or the finish.

`-o`, or `--out`, saves the picture, which is otherwise printed. The report goes to standard error either
way. An existing ordinary file is replaced only if it's empty or begins with `<svg`, as this program's
pictures do, **even if another program drew it.** Any other is left alone, even through a link, and so is
one that can't be read to tell. New files, pipes and devices can be written.

| Exit code | Meaning |
|-|-|
| 0 | The plait was drawn, even if it's loose. |
| 1 | The pattern has a mistake, or its plait is too long. |
| 2 | An option is wrong, a file can't be read, or `--out` names one that it won't overwrite. |
| 3 | The picture can't be written. |

## Limits

**The report can miss a loose strand.** A strand that only comes free by sliding past a crossing of two
others is reported as woven in. That can hide a plait that untangles completely. On three strands,
`left over 2` three times and then `left under 2` three times twists a rope and untwists it, but the report
says "Every strand is woven in."

**A plait may have 50,000 crossings** before canceling, counting the set-up, every cycle that's drawn and
the finish. A longer one is refused, and no picture is written. The default length isn't shortened to
fit, but you can ask for fewer cycles with `--cycles`.

**Only `--out` guards your files.** The program can't guard a file that the shell writes by `>` or `>>`.
Nor does it guard what another program puts in the file between its look and the end of its save.

## What's proved

These rules are proved for three to twelve strands and any moves. Apart from the one on step numbers, they
start from the pattern as the program has read it.

- **Moves.** The strand that's picked up goes over and under exactly the strands that the move says, in
  order, and nothing else crosses. A move that has been understood is refused exactly when it would run
  off the edge. From wherever it sets off, a hand that heads for a named strand passes that strand last.
- **Step numbers.** If the words after a step number make a move, the line is read as that move or
  refused. Likewise, a move that begins with its strand's number, such as `2 from left over 2`, is read
  as that move or refused. This doesn't cover a move with a mistake in it, which
  [a bare number can hide](#step-numbers).
- **Runs.** A run makes the same crossings as its moves written out in full, and counts as the same
  number of moves and crossings.
- **Canceling** only strikes out pairs that immediately undo each other, and leaves no such pair. No
  strand ends up in another place, and no twist is lost, added or flipped.
- **Packing** leaves each strand going over and under the same strands, in the same order, and never
  puts two crossings that share a strand in one row.
- **The color repeat** brings every color back to where the set-up left it, and no fewer cycles do.
- **Loose strands.** The plait is found to hold together exactly when no set of strands can be lifted
  off the rest. Each separate group is found, and each loose layer, with whether it lies above, between
  or beneath. The largest set of strands that hold each other isn't counted as loose, unless there's a
  tie. All this goes by which strand lies over which in the middle of a long plait, after canceling, so
  it misses a strand that only comes free by sliding, as in the untwisted rope above. A set-up changes
  only which ribbons are named, and the finish plays no part.
- **The plait** that's handed to the drawing and the report is made of those answers: its rows are the
  pattern's own set-up, cycles and finish, canceled and packed, with no undoing pair left, even at a
  join. It has as many cycles as `--cycles` asks for, or else a whole number of color repeats. Working
  it out always ends, including the searches for the repeat and for loose strands.
- **The limit.** No plait is worked out that has more than 50,000 crossings before canceling, and with
  `--cycles` no other is refused.
- **Saving.** Nothing is saved if the pattern is refused or its plait is too long, and no file is saved
  but the one that `--out` names. An existing ordinary file is replaced only after it has been seen to be
  empty or to begin with `<svg`.

The proofs hold as long as the program doesn't crash or run out of memory. Indexes and sums are checked
as it works, and so is that every crossing still lies between two of the plait's strands after canceling
and packing.

## What's only tested

- **Reading a pattern.** Tests check what a move's words mean, where the hand is when it sets off for a
  named strand, which color a name stands for, each run's count, and that every move is kept, in order,
  in the right part and run. Moves in many wordings are compared with a model of a hand on a row of
  strands. Every arrangement of up to six headings, moves, run openings and `end`s is compared with the
  rules, and each kind of line break with a line feed.
- **Step numbers.** Tests check that the number is found, which lines are refused, and that the picture
  and the report come out the same.
- **The captions.** Tests check that each can be pasted as the move that it pictures, and that none is cut
  off or overlaps anything, going by an estimate of a wide font.
- **The drawing.** Tests read the SVG that the command saves, follow each ribbon from tag to tag in the
  plait and in every step, and compare the one that's seen at each crossing with what the hands did.
  They also read which ribbons are dashed, and which steps each run's bar stands beside. They use their
  own reader of SVG, and not a browser.
- **The report.** Tests check its words and numbers, and the order of its layers.
- **The plait's length.** Tests check that each crossing is packed as high as it can go, and that the
  default length is the least that gives 18 rows. They also check that it's refused only when it's too
  long, and that a refusal is prompt.
- **Saving.** Tests check the exit codes, that the picture does get saved, and that a crash or a failing
  disk leaves the old picture or the new one.

As a check on their proof, loose strands are also compared with trying every way to split up to twelve
strands in two.
