// Chooses the letters and numbers for the Sheet's plan, and which of them get room first.
import ../rules/layout { Layout }
import ../rules/setting_out { Peg, tied_corners }
import ../rules/track_frame { Joint }
import ../rules/vec { Vec }
import ../state/viewport { Viewport }
import ./spread_labels { Label, spread_out }
import ./stroke { stroke_in }

// The corners that are taped from come first, then A to F, and then the corners that locate those.
// The Sheet names no others, so they are numbered only where there is room.
pub fn sheet_labels(layout: Layout, pegs: [Peg], viewport: Viewport) -> List<Label> {
  tied = tied_corners(layout.boundary, pegs)
  corners = List.filled_by(layout.boundary.corners.size, i => {
    spot = viewport.pixel_of(layout.boundary.corners[i].in_meters())
    is_needed = tied.any(it => [it.before.corner, it.corner, it.after.corner].has(i + 1))
    Label { text: "{i + 1}", kind: :corner, spot, at: spot, is_needed }
  })

  centers = pegs.map(peg => {
    spot = viewport.pixel_of(peg.at)
    Label { text: peg.name, kind: :peg, spot, at: spot }
  })

  joints = Joint.all.map(joint => {
    (inside, outside) = layout.joint_on_field(joint)
    spot = viewport.pixel_of(inside)
    inward = Vec.toward((spot - viewport.pixel_of(outside)).angle())
    Label { text: joint.letter, kind: :joint, spot, at: spot + inward * 12.0 }
  })

  first = tied.map(it => corners[it.corner - 1])
  last = corners.filter(label => not first.has(label)).sorted_by(label => not label.is_needed)
  tapes = pegs.flat_map(peg => peg.ties.map(tie => stroke_in(viewport, peg.at, tie.from)))
  fences =
    layout.boundary.fences().map(it => stroke_in(viewport, it.from.in_meters(), it.to.in_meters()))
  spread_out(first + centers + joints + last, tapes + fences, viewport.size)
}
