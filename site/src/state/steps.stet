// The page's steps. Each has a panel, and decides what the plan shows and what can be dragged in
// it.
import ./document
import ./sketch

pub table Step | label: Str | hint: Str {
  field        | "Field"    | "Drag a corner to move it, or a + to add one."
  track        | "Track"    | "Drag a bend, a straight or the infield. The lap stays the same."
  marks        | "Marks"    | "Pick a lane in the table to see its two tapes."
  sheet        | "Sheet"    | "Print the sheet, and take it out with two long tapes."
}

pub fn Step.next(self) -> Step? { Step.all.get(Int(self) + 1) }

// What the button that leads to a step says.
pub table Step.invitation(self) -> Str {
  :field => "Draw the field"
  :track => "Place the track"
  :marks => "Get the start marks"
  :sheet => "Make the sheet to print"
}

pub var step = Step.track

pub live hint = if sketch.is_drawing {
  "Click each corner in turn, and then the first again."
} else {
  @step.hint
}

pub fn go_to(next: Step) {
  document.drop_draft()
  sketch.cancel()
  @step = next
}
