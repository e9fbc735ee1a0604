// How each thing that is drawn over the ground looks, on the screen and on paper alike. These are
// placed in pixels, and keep their size at any zoom.
import ../rules/track_frame { Joint }
import ../rules/vec { Vec, pi }
import ../state/document
import ../state/viewport { Viewport }
import ./shapes
import ./spread_labels { label_radius }

pub view Pinned(at: Vec, children: view(), ...g) {
  <g transform="translate({shapes.pair(at)})" ...>children()</g>
}

pub view Rule(from: Vec, to: Vec, ...path) {<path d={shapes.line(from, to)} .../>}

// Words that are turned clockwise by some degrees.
pub view Slanted(at: Vec, degrees: F64, words: Str, ...g) {
  <Pinned at={at} ...><text transform="rotate({degrees})">{words}</text></Pinned>
}

// The degrees from the x axis toward the y axis at which words lie along a line, the right way up.
pub fn upright_degrees(run: Vec) -> F64 {
  ((run.angle() + pi / 2.0).floor_mod(pi) - pi / 2.0).to_degrees().round_to(1)
}

// This goes in a Pinned or a Handle whose class is "corner".
pub view CornerNumber(number: Str) {
  <circle class="knob" r={label_radius}/>
  <text>{number}</text>
}

pub view PegLetter(at: Vec, letter: Str) {
  <Pinned at={at} class="peg" class.a={letter == "A"} class.b={letter == "B"}>
    <circle r="10"/>
    <text>{letter}</text>
  </Pinned>
}

pub view JointLetter(at: Vec, letter: Str) {
  <Pinned at={at} class="joint"><text>{letter}</text></Pinned>
}

// The four lines that checks are measured from, each with whatever `label` draws for it.
pub view JointLines(viewport: Viewport, label: view(Joint) = view(_joint) {}) {
  for joint in Joint.all {
    (inside, outside) = document.layout.joint_on_field(joint)
    <Rule from={viewport.pixel_of(inside)} to={viewport.pixel_of(outside)} class="rule"/>
    label(joint)
  }
}
