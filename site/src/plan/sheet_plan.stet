// The Sheet's plan: the pegs, the tapes that find them, and the letters and numbers.
import ../rules/setting_out { pegs }
import ../rules/tapes { Joint }
import ../rules/vec { Vec, pi }
import ../state/camera
import ../state/document
import ../state/viewport { Viewport }
import ./choose_labels { sheet_labels }
import ./ground
import ./shapes
import ./spread_labels { Label, label_radius }
import ./tape_lengths { WrittenLength, tape_lengths }

// Paper has a drawing of its own. The screen's is made for its window, and would shrink to fit.
pub view PaperPlan() {
  live size = camera.on_paper.size

  <svg
    id="paper-plan"
    class="plan"
    viewBox="0 0 {@size.x} {@size.y}"
    width={@size.x}
    height={@size.y}
  >
    <ground.Frame at={camera.on_paper.placement}>
      <ground.Field/>
      <ground.TrackFrame><ground.Surface/></ground.TrackFrame>
      <ground.Fences/>
    </ground.Frame>
    <SheetOverlay viewport={camera.on_paper}/>
  </svg>
}

pub view SheetOverlay(viewport: Viewport) {
  live centers = pegs(document.layout)
  live labels = sheet_labels(document.layout, @centers, viewport)

  for peg in @centers key peg.name {
    for tie in peg.ties key tie.corner {
      <path
        d={shapes.line(viewport.pixel_of(tie.from), viewport.pixel_of(peg.at))}
        class="tape"
        class.a={peg.name == "A"}
        class.b={peg.name == "B"}
      />
    }
  }

  for joint in Joint.all {
    (inside, outside) = document.layout.ends_of(joint)
    <path d={shapes.line(viewport.pixel_of(inside), viewport.pixel_of(outside))} class="rule"/>
  }

  for i, length in tape_lengths(@centers, @labels, viewport) key i {
    <LengthWords length={length}/>
  }

  // Where dots overlap, that of a corner which is taped from is on top.
  for label in @labels.filter(it => it.has_leader).reversed() { <Leader label={label}/> }
  for label in @labels { <Name label={label}/> }
}

view Leader(label: Label) {
  live end = label.at + Vec.toward((label.spot - label.at).angle()) * (label_radius - 1.0)

  <path class="leader" d={shapes.line(label.spot, @end)}/>
  <At pixel={label.spot} class="spot"><circle r="2.2"/></At>
}

view Name(label: Label) {
  <At
    pixel={label.at}
    class={label.kind.name}
    class.a={label.text == "A"}
    class.b={label.text == "B"}
  >
    match label.kind {
      :corner => <circle class="knob" r="11"/>
      :peg => <circle r="10"/>
      :joint => {}
    }

    <text>{label.text}</text>
  </At>
}

view LengthWords(length: WrittenLength) {
  live stroke = length.stroke
  live upright = ((@stroke.to - @stroke.from).angle() + pi / 2.0).floor_mod(pi) - pi / 2.0

  <At pixel={(@stroke.from + @stroke.to) / 2.0}>
    <text transform="rotate({@upright.to_degrees().round_to(1)})">{length.text}</text>
  </At>
}

view At(pixel: Vec, children: view(), ...g) {
  <g transform="translate({shapes.pair(pixel)})" ...>children()</g>
}
