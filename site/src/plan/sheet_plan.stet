// The Sheet's plan: the pegs, the tapes that find them, and the letters and numbers.
import ../rules/lengths { shown }
import ../rules/setting_out { pegs }
import ../rules/tapes { Joint }
import ../rules/vec { Vec, pi }
import ../state/camera
import ../state/document
import ../state/viewport { Viewport }
import ./corners { CornerNumber }
import ./ground
import ./paint { ends_on_field }
import ./shapes

// Paper has a drawing of its own. The screen's is made for its window, and would shrink to fit.
pub view PaperPlan() {
  live size = camera.on_paper.size

  <svg
    id="paper-plan"
    class="plan"
    viewBox="0 0 {@size.x} {@size.y}"
    width={@size.x}
    height={@size.y}
  >
    <ground.Frame at={camera.on_paper.placement}>
      <ground.Field/>
      <ground.TrackFrame><ground.Surface/></ground.TrackFrame>
      <ground.Fences/>
    </ground.Frame>
    <SheetOverlay viewport={camera.on_paper}/>
  </svg>
}

pub view SheetOverlay(viewport: Viewport) {
  live centers = pegs(document.layout)

  for peg in @centers key peg.name {
    for tie in peg.ties key tie.corner {
      (from, to) = (viewport.pixel_of(peg.at), viewport.pixel_of(tie.from))
      <path
        d={shapes.line(to, from)}
        class="tape"
        class.a={peg.name == "A"}
        class.b={peg.name == "B"}
      />
      <Length from={from} to={to} words="{shown(tie.length)} m"/>
    }
  }

  for i, corner in document.layout.boundary.corners key i {
    <At pixel={viewport.pixel_of(corner.in_meters())} class="corner"><CornerNumber index={i}/></At>
  }

  for joint in Joint.all {
    ends = ends_on_field(document.layout, joint)
    (inside, outside) = (viewport.pixel_of(ends.0), viewport.pixel_of(ends.1))
    <path d={shapes.line(inside, outside)} class="rule"/>
    <At pixel={inside + Vec.toward((inside - outside).angle()) * 12.0} class="joint">
      <text>{joint.letter}</text>
    </At>
  }

  for peg in @centers key peg.name {
    <At
      pixel={viewport.pixel_of(peg.at)}
      class="peg"
      class.a={peg.name == "A"}
      class.b={peg.name == "B"}
    >
      <circle r="10"/><text>{peg.name}</text>
    </At>
  }
}

view Length(from: Vec, to: Vec, words: Str) {
  live angle = (to - from).angle()
  live upright = (@angle + pi / 2.0).floor_mod(pi) - pi / 2.0

  <At pixel={from + (to - from) * 0.4 - Vec.toward(@angle).left() * 10.0}>
    <text transform="rotate({@upright.to_degrees().round_to(1)})">{words}</text>
  </At>
}

view At(pixel: Vec, children: view(), ...g) {
  <g transform="translate({shapes.pair(pixel)})" ...>children()</g>
}
