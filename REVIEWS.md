# Reviews

## 2027-01-07, at 9c5acc3 (after step numbers)

**No bug found.** What I tried, on the built program:
- 1,200 random recipes on three to twelve strands, with parts, runs and named strands, against a model
  of my own. They agreed on the color repeat, the groups and the loose layers, and in the plait and every
  step picture, on the tags and on how often each color is on top. With step numbers added, each recipe
  gave the same bytes.
- 528 lines with a bare number before `left` or `right`, each against both of its readings, and about 130
  odd wordings, step numbers, titles, colors and line endings. A recipe cut short at every byte.
- `--out` on the pattern itself, through hard, soft, dangling and looping links, on a folder and on
  devices. Six saves of one file at once, and the program piped into itself.
- 50,000 crossings from runs, some built to make canceling slow: about 2 s at most. 999 numbered moves
  take 0.8 s, and 5,500,000 crossings are refused at once. 50,000 separate moves on twelve strands take
  11 s and 3 GB, in line with NOTES.md.
- One sheet with all three parts, a run and loose strands, which looks right in Chromium.

### For the owner to decide
Each of these does what README.md says, but could hurt a user. The worst are first.

1. **A bare number can hide a mistake, and another strand moves with exit 0.** On five strands,
   `left over 1 and back under 2` runs off the edge, and is refused, as it is after `4.`. But as the
   table row `4 left over 1 and back under 2`, it's drawn as a move of strand 4. It goes the other way
   too: `strand 2 left over 2` is refused, but its shorthand `2 left over 2` moves the leftmost strand.
   Only the step's picture and caption show which was chosen. Should such lines be refused, or warned of?
2. **A table in shorthand can't always be pasted.** On three strands, the everyday plait as
   `1 left over 1` and `2 right over 1` is refused at its second move. On five, so is `3 right over 1`,
   which an earlier ticket said should stay. The message says what to write. This is the open question
   in NOTES.md, and is best answered along with 1.
3. **"From the right to the left" counts from the right.** On six strands, `Take strand 3 from right to
   left over one.` is refused, since it could mean two things. But `Take strand 3 from the right to the
   left over one.` moves strand 4, with exit 0, and so does `from right to the left`. Should these be
   refused too, after `strand 3`? The captions use that wording only after an ordinal.
4. **A move that's numbered `#1` is a comment.** `#1 Take the leftmost strand over two.` is dropped
   without a word, and any other moves are drawn. Should a comment that reads as a numbered move be refused?

These limits are already settled, and I saw each of them again:
- The rope that's twisted and untwisted gets "Every strand is woven in."
- `Take 2 from the left over two.` moves just the second strand.
- `--out` replaces any file that begins with `<svg`, even a drawing that this program didn't make.

## 2027-01-08, at 787f0a9 (a second look at the same code)

**Two bugs found.** In each, a strand that the line doesn't name is moved, with exit 0. That breaks rule 1
in NOTES.md, and is the kind of fault that two earlier tickets asked to have refused.

### Bugs
1. **"Second, take the strand…" moves the second strand.** This is the everyday plait, with its steps
   counted in words:

       colors: crimson, gold, teal
       First, take the strand from the right over one.
       Second, take the strand from the left over one.

   - Right answer: a refusal with exit 1, or else the everyday plait, which repeats after 3 cycles and
     has every strand woven in. "Second" comes before "take", so it counts the step and can't name a
     strand. The same move is refused with no number, and after `2.` or `2`, as NOTES.md says.
   - What it did: it drew step 2 as "Take the second strand from the left to the right over one", and
     reported that both crossings cancel, a repeat of 1 cycle, and three loose strands.
   - `2, Take the strand from the left over one.` moves strand 2 as well. On six strands, `Third, take
     the strand from the left under two.` moves strand 3.
2. **"The one to the right" moves the leftmost strand.**

       colors: crimson, gold, teal
       Take the leftmost strand over one.
       Take the one to the right over one.

   - Right answer: a refusal with exit 1, or else the everyday plait. "The one" stands for "the strand"
     here, and isn't a number. `Take the strand to the right over one.` is refused, and so is `Take the
     one on the right over one.`
   - What it did: it drew step 2 as "Take the leftmost strand over one", and reported a repeat of 1 cycle,
     with strand 3 loose.

### For the owner to decide
The four questions above are still open. These two are new:

5. **A comma after a number makes it a strand.** `2 right over 1` is refused as unclear, but
   `2, right over 1` and the CSV row `2,right over 1` move strand 2, with exit 0. A comma isn't one of
   a step number's marks, so README.md allows this. Should they be refused too?
6. **An unusual line break after a comment or a title hides the next move.** Some editors show a lone
   carriage return, a vertical tab or U+2028 as a new line. After `# The first half` and one of those,
   `left over 1` is part of the comment, and the other moves are drawn with exit 0. After `title:`, a
   carriage return or U+2028 loses the move in the same way. Should such a break end the line, or be refused?

### What else I tried
On the built program, and with nothing wrong:
- 1,500 random recipes, made to cancel within cycles, between them and at the joins, against a model of my
  own. They agreed on both counts of canceled crossings, on the default length, and on the row, place and
  top of every crossing in the plait's SVG.
- All 148 CSS color names and about 130 codes, against Chromium. Only an absurd `oklch` got another color.
- 183 sheets measured in Chromium, some with long, all-capital, Cyrillic, Hebrew or Japanese titles. No
  text is cut off, or overlaps other text or a ribbon. I also looked at black on black and white on white.
- About 90 more wordings, markup and control characters in titles, UTF-16, and a pattern given twice.
- `--out` with `..` after a link, a file or a missing folder, with a trailing slash, and with very long
  or non-UTF-8 names. A save that fails partway leaves the old picture. Odd `--cycles`, repeated options,
  and closed or full standard streams.
- One move of 50,000 passes, 10,000 runs, a 1 MB title and a million comments: about 2 s at most.
