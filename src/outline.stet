// Gathers a pattern's moves into runs, a line at a time.
import ./pattern { Mistake, Part, Passage, Step }
import ./phrases

const max_times = 100

data OpenRun { line: Int, times: Int }

pub type Outline {
  cycle: Part = Part {},
  // The moves that aren't in a passage yet, which are those of `run` if one is open.
  steps: List<Step> = [],
  run: OpenRun? = none,
}

pub fn Outline.new() -> Outline { Outline {} }

pub fn Outline.add_move(edit self, take step: Step) { @steps.push(step) }

fn Outline.close_passage(edit self, times: Int) {
  if @steps.is_empty() { return }
  @cycle.passages.push(Passage { steps: replace(edit @steps, []), times })
}

// `count` is what comes before "times:", in lower case.
pub fn Outline.open_run(edit self, count: Str, line: Int) {
  if @run is some(outer) {
    fail Mistake {
      line,
      message: "a run can't hold another run, and the one from line {outer.line} has had no \"end\"",
    }
  }

  times = phrases.cardinal(count) else 0
  if not (2 <= times <= max_times) {
    fail Mistake {
      line,
      message: "a run's count is 2 to {max_times} in digits, or \"two\" to \"twelve\"",
    }
  }

  @close_passage(1)
  @run = OpenRun { line, times }
}

pub fn Outline.end_run(edit self, line: Int) {
  run = @run.take() else fail Mistake {
    line,
    message: "\"end\" has no run to close: open one with a line such as \"3 times:\"",
  }

  if @steps.is_empty() {
    fail Mistake { line: run.line, message: "this run has no moves" }
  }

  @close_passage(run.times)
}

// For when there are no more lines.
pub fn Outline.close(take self) -> Part {
  if @run is some(run) {
    fail Mistake { line: run.line, message: "this run has no \"end\"" }
  }

  @close_passage(1)
  if @cycle.is_empty() {
    fail Mistake { line: none, message: "the pattern has no moves" }
  }

  @cycle
}
