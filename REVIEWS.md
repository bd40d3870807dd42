# Reviews

## 2027-01-07, at 9c5acc3 (after step numbers)

**No bug found.** What I tried, on the built program:
- 1,200 random recipes on three to twelve strands, with parts, runs and named strands, against a model
  of my own. They agreed on the color repeat, the groups and the loose layers, and in the plait and every
  step picture, on the tags and on how often each color is on top. With step numbers added, each recipe
  gave the same bytes.
- 528 lines with a bare number before `left` or `right`, each against both of its readings, and about 130
  odd wordings, step numbers, titles, colors and line endings. A recipe cut short at every byte.
- `--out` on the pattern itself, through hard, soft, dangling and looping links, on a folder and on
  devices. Six saves of one file at once, and the program piped into itself.
- 50,000 crossings from runs, some built to make canceling slow: about 2 s at most. 999 numbered moves
  take 0.8 s, and 5,500,000 crossings are refused at once. 50,000 separate moves on twelve strands take
  11 s and 3 GB, in line with NOTES.md.
- One sheet with all three parts, a run and loose strands, which looks right in Chromium.

### For the owner to decide
Each of these does what README.md says, but could hurt a user. The worst are first.

1. **A bare number can hide a mistake, and another strand moves with exit 0.** On five strands,
   `left over 1 and back under 2` runs off the edge, and is refused, as it is after `4.`. But as the
   table row `4 left over 1 and back under 2`, it's drawn as a move of strand 4. It goes the other way
   too: `strand 2 left over 2` is refused, but its shorthand `2 left over 2` moves the leftmost strand.
   Only the step's picture and caption show which was chosen. Should such lines be refused, or warned of?
2. **A table in shorthand can't always be pasted.** On three strands, the everyday plait as
   `1 left over 1` and `2 right over 1` is refused at its second move. On five, so is `3 right over 1`,
   which an earlier ticket said should stay. The message says what to write. This is the open question
   in NOTES.md, and is best answered along with 1.
3. **"From the right to the left" counts from the right.** On six strands, `Take strand 3 from right to
   left over one.` is refused, since it could mean two things. But `Take strand 3 from the right to the
   left over one.` moves strand 4, with exit 0, and so does `from right to the left`. Should these be
   refused too, after `strand 3`? The captions use that wording only after an ordinal.
4. **A move that's numbered `#1` is a comment.** `#1 Take the leftmost strand over two.` is dropped
   without a word, and any other moves are drawn. Should a comment that reads as a numbered move be refused?

These limits are already settled, and I saw each of them again:
- The rope that's twisted and untwisted gets "Every strand is woven in."
- `Take 2 from the left over two.` moves just the second strand.
- `--out` replaces any file that begins with `<svg`, even a drawing that this program didn't make.
