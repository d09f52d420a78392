// Something that's wrong in a plan, worded for the person who drew it. `line` counts from 1.
pub data Mistake { line: Int?, message: Text }

pub fn Mistake.new(line: Int?, take message: Text) -> Mistake { Mistake { line, message } }

pub fn Mistake.describe(self) -> Text {
  if @line is some(line) { "line {line}: {@message}" } else { @message }
}
