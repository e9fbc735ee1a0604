// The Sheet's plan: the pegs, the tapes that find them, and the letters and numbers.
import ../rules/lengths { shown }
import ../rules/setting_out { pegs }
import ../rules/tapes { Joint }
import ../rules/vec { Vec, pi }
import ../state/camera
import ../state/document
import ../state/viewport { Viewport }
import ./ground
import ./shapes
import ./sheet_labels { Label, sheet_labels }

// Paper has a drawing of its own. The screen's is made for its window, and would shrink to fit.
pub view PaperPlan() {
  live size = camera.on_paper.size

  <svg
    id="paper-plan"
    class="plan"
    viewBox="0 0 {@size.x} {@size.y}"
    width={@size.x}
    height={@size.y}
  >
    <ground.Frame at={camera.on_paper.placement}>
      <ground.Field/>
      <ground.TrackFrame><ground.Surface/></ground.TrackFrame>
      <ground.Fences/>
    </ground.Frame>
    <SheetOverlay viewport={camera.on_paper}/>
  </svg>
}

pub view SheetOverlay(viewport: Viewport) {
  for peg in pegs(document.layout) key peg.name {
    for tie in peg.ties key tie.corner {
      (from, to) = (viewport.pixel_of(peg.at), viewport.pixel_of(tie.from))
      <path
        d={shapes.line(to, from)}
        class="tape"
        class.a={peg.name == "A"}
        class.b={peg.name == "B"}
      />
      <Length from={from} to={to} words="{shown(tie.length)} m"/>
    }
  }

  for joint in Joint.all {
    (inside, outside) = document.layout.ends_of(joint)
    <path d={shapes.line(viewport.pixel_of(inside), viewport.pixel_of(outside))} class="rule"/>
  }

  for label in sheet_labels(document.layout, viewport) key label.text { <Name label={label}/> }
}

view Name(label: Label) {
  <At pixel={label.at} class={label.kind.name} class.a={label.text == "A"} class.b={label.text == "B"}>
    match label.kind {
      :corner => <circle class="knob" r="11"/>
      :peg => <circle r="10"/>
      :joint => {}
    }

    <text>{label.text}</text>
  </At>
}

view Length(from: Vec, to: Vec, words: Str) {
  live angle = (to - from).angle()
  live upright = (@angle + pi / 2.0).floor_mod(pi) - pi / 2.0

  <At pixel={from + (to - from) * 0.4 - Vec.toward(@angle).left() * 10.0}>
    <text transform="rotate({@upright.to_degrees().round_to(1)})">{words}</text>
  </At>
}

view At(pixel: Vec, children: view(), ...g) {
  <g transform="translate({shapes.pair(pixel)})" ...>children()</g>
}
