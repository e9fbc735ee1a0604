// The letters and numbers on the Sheet's plan, and where they go, in pixels.
import ../rules/layout { Layout }
import ../rules/lengths { shown }
import ../rules/setting_out { Peg, tied_corners }
import ../rules/tapes { Joint }
import ../rules/vec { Vec }
import ../state/viewport { Viewport }
import ./lettering { Label, Stroke, label_radius, spread_out }

const character_width = 7.5
const half_text_height = 9.0

// A tape's length is looked for this far along it, and moved on unless it has pixels to spare.
const shares = [0.4, 0.5, 0.6, 0.3, 0.7, 0.2, 0.8]
const comfortable_gap = 12.0

fn stroke_in(viewport: Viewport, from: Vec, to: Vec) -> Stroke {
  Stroke { from: viewport.pixel_of(from), to: viewport.pixel_of(to) }
}

// The corners that are taped from come first, then A to F, and then the corners that locate those.
// The Sheet names no others, so they are numbered only where there is room.
pub fn sheet_labels(layout: Layout, pegs: [Peg], viewport: Viewport) -> List<Label> {
  tied = tied_corners(layout.boundary, pegs)
  corners = List.filled_by(layout.boundary.corners.size, i => {
    spot = viewport.pixel_of(layout.boundary.corners[i].in_meters())
    is_needed = tied.any(it => [it.before.corner, it.corner, it.after.corner].has(i + 1))
    Label { text: "{i + 1}", kind: :corner, spot, at: spot, is_needed }
  })

  centers = pegs.map(peg => {
    spot = viewport.pixel_of(peg.at)
    Label { text: peg.name, kind: :peg, spot, at: spot }
  })

  joints = Joint.all.map(joint => {
    (inside, outside) = layout.ends_of(joint)
    spot = viewport.pixel_of(inside)
    inward = Vec.toward((spot - viewport.pixel_of(outside)).angle())
    Label { text: joint.letter, kind: :joint, spot, at: spot + inward * 12.0 }
  })

  first = tied.map(it => corners[it.corner - 1])
  last = corners.filter(label => not first.has(label)).sorted_by(label => not label.is_needed)
  tapes = pegs.flat_map(peg => peg.ties.map(tie => stroke_in(viewport, peg.at, tie.from)))
  fences =
    layout.boundary.fences().map(it => stroke_in(viewport, it.from.in_meters(), it.to.in_meters()))
  spread_out(first + centers + joints + last, tapes + fences, viewport.size)
}

// A tape's length, which is written along a stroke beside it.
pub data Length { text: Text, stroke: Stroke }

// One that would touch a label is left out, since the Sheet has it too.
pub fn tape_lengths(pegs: [Peg], labels: [Label], viewport: Viewport) -> List<Length> {
  var lengths = List<Length>()
  for peg in pegs {
    for tie in peg.ties {
      text = "{shown(tie.length)} m"
      places =
        places_beside(stroke_in(viewport, peg.at, tie.from), F64(text.size) * character_width)
      best = places.min_by(place => -min(gap_round(place, labels, lengths), comfortable_gap))
      if best is some(stroke) and gap_round(stroke, labels, lengths) >= 0.0 {
        lengths.push(Length { text, stroke })
      }
    }
  }

  lengths
}

fn places_beside(tape: Stroke, width: F64) -> List<Stroke> {
  run = tape.to - tape.from
  if run.length() < width { return [] }
  along = run / run.length()
  shares.flat_map(share => [-10.0, 10.0].map(lift => {
    middle = tape.from + run * share + along.left() * lift
    Stroke { from: middle - along * width / 2.0, to: middle + along * width / 2.0 }
  }))
}

// The pixels between text that is written along a stroke, and the nearest label, leader or length.
fn gap_round(stroke: Stroke, labels: [Label], lengths: [Length]) -> F64 {
  var gap = F64.infinity()
  for label in labels {
    gap = min(gap, min(stroke.distance_to(label.at) - label_radius, stroke.gap_to(label.stroke())))
  }

  for other in lengths {
    gap = min(gap, stroke.gap_to(other.stroke) - half_text_height)
  }

  gap - half_text_height
}
