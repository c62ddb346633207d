// Why a reel, a list or some corrections are refused. `line` is none if no one line is at fault.
pub data Refusal { line: Int?, reason: LogLine }

pub Refusal is Shown {
  fn text(self) -> LogLine {
    if @line is some(number) { "line {number}: {@reason}" } else { @reason }
  }
}
