// Finds room on the Sheet's plan to write each tape's length beside it. Places are in pixels.
import ../rules/lengths { shown }
import ../rules/setting_out { Peg }
import ../state/viewport { Viewport }
import ./spread_labels { Label, label_radius }
import ./stroke { Stroke, stroke_in }

const character_width = 7.5
const half_text_height = 9.0

// A tape's length is looked for this far along it, and moved on unless it has pixels to spare.
const shares = [0.4, 0.5, 0.6, 0.3, 0.7, 0.2, 0.8]
const comfortable_gap = 12.0

// A tape's length, which is written along a stroke beside it.
pub data WrittenLength { text: Text, stroke: Stroke }

// One that would touch a label is left out, since the Sheet has it too.
pub fn tape_lengths(pegs: [Peg], labels: [Label], viewport: Viewport) -> List<WrittenLength> {
  var lengths = List<WrittenLength>()
  for peg in pegs {
    for tie in peg.ties {
      text = "{shown(tie.length)} m"
      places =
        places_beside(stroke_in(viewport, peg.at, tie.from), F64(text.size) * character_width)
      best = places.min_by(place => -min(gap_round(place, labels, lengths), comfortable_gap))
      if best is some(stroke) and gap_round(stroke, labels, lengths) >= 0.0 {
        lengths.push(WrittenLength { text, stroke })
      }
    }
  }

  lengths
}

fn places_beside(tape: Stroke, width: F64) -> List<Stroke> {
  run = tape.to - tape.from
  if run.length() < width { return [] }
  along = run / run.length()
  shares.flat_map(share => [-10.0, 10.0].map(lift => {
    middle = tape.from + run * share + along.left() * lift
    Stroke { from: middle - along * width / 2.0, to: middle + along * width / 2.0 }
  }))
}

// The pixels between text that is written along a stroke, and the nearest label, leader or length.
fn gap_round(stroke: Stroke, labels: [Label], lengths: [WrittenLength]) -> F64 {
  var gap = F64.infinity()
  for label in labels {
    gap = min(gap, min(stroke.distance_to(label.at) - label_radius, stroke.gap_to(label.stroke())))
  }

  for other in lengths {
    gap = min(gap, stroke.gap_to(other.stroke) - half_text_height)
  }

  gap - half_text_height
}
