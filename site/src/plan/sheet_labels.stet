// The letters and numbers on the Sheet's plan, and where they go, in pixels.
import ../rules/layout { Layout }
import ../rules/setting_out { pegs }
import ../rules/tapes { Joint }
import ../rules/vec { Vec }
import ../state/viewport { Viewport }

pub type Kind = corner | peg | joint

// It names `spot`, and is drawn round `at`. A leader is a line from the one to the other.
pub data Label { text: Text, kind: Kind, spot: Vec, at: Vec, has_leader: Bool = false }

pub fn sheet_labels(layout: Layout, viewport: Viewport) -> List<Label> {
  corners = List.filled_by(layout.boundary.corners.size, i => {
    spot = viewport.pixel_of(layout.boundary.corners[i].in_meters())
    Label { text: "{i + 1}", kind: :corner, spot, at: spot }
  })

  joints = Joint.all.map(joint => {
    (inside, outside) = layout.ends_of(joint)
    spot = viewport.pixel_of(inside)
    inward = Vec.toward((spot - viewport.pixel_of(outside)).angle())
    Label { text: joint.letter, kind: :joint, spot, at: spot + inward * 12.0 }
  })

  centers = pegs(layout).map(peg => {
    spot = viewport.pixel_of(peg.at)
    Label { text: peg.name, kind: :peg, spot, at: spot }
  })

  corners + joints + centers
}
