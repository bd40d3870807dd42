# Notes

## Open questions
- **Does a crossing still "immediately undo" another if something unrelated happens between them?**
  We say yes, as long as nothing touched either strand, since packing would draw the two back to back.
  That holds from one cycle into the next too. Tangles that only come out by sliding a strand
  past a crossing of two others are left as they are, and count as woven.
- **Is a strand loose if it always lies beneath the rest, or between two layers?** The brief only
  names those above. We say yes, and the same for several strands that lie above or beneath as one,
  since none of them is woven in.
- **Is a strand woven in by crossings that the next cycle undoes?** We say no. Those survive only at
  the two ends of the plait, and the strand hangs free all the way between.

## Rules that must always hold
1. The strand that I take goes over and under exactly the strands that I said.
2. Only crossings that undo each other are canceled, and no such pair is left.
3. Packing the crossings never changes which strand lies on top.
4. The color repeat is the exact smallest number of cycles.
5. Groups that never cross, and strands that always lie above the rest, are reported as loose, and a
   plait that holds together isn't.
6. The picture shows on top the ribbon that is on top.
