// Gathers a pattern's moves into parts and runs, a line at a time.
import ./mistakes { Mistake }
import ./number_words
import ./pattern { Part, Passage, Pattern, Ribbons, Stage, Step, Times, max_times }

data OpenPart { line: Int, stage: Stage }
data OpenRun { line: Int, times: Times }

pub type Outline {
  // One for each stage.
  parts: [Part; 3] = [Part {}, Part {}, Part {}],
  // The last heading. Until there's one, moves go in the cycle.
  heading: OpenPart? = none,
  first_move_line: Int? = none,
  // The moves that aren't in a passage yet, which are those of `run` if one is open.
  steps: List<Step> = [],
  run: OpenRun? = none,
}

pub spec fn Outline.is_sound(self, strands: Int) -> Bool {
  (every at in 0..3 { @parts[at].is_sound(strands) })
    and every step in @steps { step.is_sound(strands) }
}

pub fn Outline.new() -> Outline { Outline {} }

pub fn Outline.add_move(edit self, take step: Step, line: Int) {
  @steps.push(step)
  if @first_move_line is none { @first_move_line = line }
}

fn Outline.close_passage(edit self, times: Times) {
  if @steps.is_empty() { return }

  stage = @heading?.stage else Stage.cycle
  @parts[Int(stage)].passages.push(Passage { steps: replace(edit @steps, []), times })
}

fn Outline.close_part(edit self) {
  @close_passage(1)
  if @heading is some(last) and @parts[Int(last.stage)].is_empty() {
    fail Mistake { line: last.line, message: "the {last.stage.word()} has no moves" }
  }
}

pub fn Outline.open_part(edit self, stage: Stage, line: Int) {
  if @run is some(run) {
    fail Mistake {
      line,
      message: "a run can't hold a heading, and the one from line {run.line} has had no \"end\"",
    }
  }

  @close_part()
  if @heading is some(last) {
    if not @parts[Int(stage)].is_empty() {
      fail Mistake { line, message: "\"{stage.word()}:\" is given twice" }
    }

    if Int(stage) < Int(last.stage) {
      fail Mistake {
        line,
        message: "\"{stage.word()}:\" has to come before \"{last.stage.word()}:\"",
      }
    }
  } else if @first_move_line is some(stray) {
    fail Mistake {
      line: stray,
      message: "this move is in no part, since the first heading is on line {line}",
    }
  }

  @heading = OpenPart { line, stage }
}

// `count` is what comes before "times:", in lower case.
pub fn Outline.open_run(edit self, count: Str, line: Int) {
  if @run is some(outer) {
    fail Mistake {
      line,
      message: "a run can't hold another run, and the one from line {outer.line} has had no \"end\"",
    }
  }

  times = number_words.cardinal(count) else 0
  if not (2 <= times <= max_times) {
    fail Mistake {
      line,
      message: "a run's count is 2 to {max_times} in digits, or \"two\" to \"twelve\"",
    }
  }

  @close_passage(1)
  @run = OpenRun { line, times }
}

pub fn Outline.end_run(edit self, line: Int) {
  run = @run.take() else fail Mistake {
    line,
    message: "\"end\" has no run to close: open one with a line such as \"3 times:\"",
  }

  if @steps.is_empty() {
    fail Mistake { line: run.line, message: "this run has no moves" }
  }

  @close_passage(run.times)
}

// For when there are no more lines.
pub fn Outline.close(take self, take title: Text?, take ribbons: Ribbons) -> Pattern {
  if @run is some(run) {
    fail Mistake { line: run.line, message: "this run has no \"end\"" }
  }

  @close_part()
  has_headings = @heading is not none
  [set_up, cycle, finish] = @parts
  if cycle.is_empty() {
    fail Mistake {
      line: none,
      message: if has_headings {
        "a pattern with headings needs \"cycle:\""
      } else {
        "the pattern has no moves"
      },
    }
  }

  Pattern { title, ribbons, has_headings, set_up, cycle, finish }
}
