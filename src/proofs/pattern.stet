// Why a run comes to the same as its moves written out in full.
part of pattern

proof fn copies_repeat(steps: [Step], times: Int) {
  require times >= 0
  claim made_by(copies(steps, times)) == repeated(made_by(steps), times)
  claim copies(steps, times).size == steps.size * times

  if times > 0 { copies_repeat(steps, times - 1) }
}

proof fn one_more_passage(passages: [Passage]) {
  require passages.size > 0
  claim {
    last = passages[passages.size - 1]
    made_by(written_out(passages))
      == made_by(written_out(passages[..passages.size - 1]))
        + repeated(made_by(last.steps), last.times)
  }

  copies_repeat(passages[passages.size - 1].steps, passages[passages.size - 1].times)
}

proof fn sizes_add_up(steps: [Step]) {
  claim made_by(steps).size == steps.sum(step => step.crossings.size)

  if steps.size > 0 { sizes_add_up(steps[..steps.size - 1]) }
}

proof fn counts_add_up(passages: [Passage]) {
  claim written_out(passages).size == passages.sum(passage => passage.steps.size * passage.times)
  claim made_by(written_out(passages)).size
    == passages.sum(passage => passage.steps.sum(step => step.crossings.size) * passage.times)

  if passages.last() is some(last) {
    counts_add_up(passages[..passages.size - 1])
    copies_repeat(last.steps, last.times)
    sizes_add_up(last.steps)
    crossings.repeats_multiply(made_by(last.steps), last.times)
  }
}
