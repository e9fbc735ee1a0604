// The Sheet's plan: the pegs, the tapes that find them, and the letters and numbers.
import ../rules/setting_out { pegs }
import ../rules/vec { Vec }
import ../state/camera
import ../state/document
import ../state/viewport { Viewport }
import ./choose_labels { sheet_labels }
import ./drawing_kit {
  CornerNumber, JointLetter, JointLines, PegLetter, Pinned, Rule, Slanted, upright_degrees,
}
import ./ground
import ./spread_labels { Label, label_radius }
import ./tape_lengths { tape_lengths }

// Paper has a drawing of its own. The screen's is made for its window, and would shrink to fit.
pub view PaperPlan() {
  live size = camera.on_paper.size

  <svg
    id="paper-plan"
    class="plan"
    viewBox="0 0 {@size.x} {@size.y}"
    width={@size.x}
    height={@size.y}
  >
    <ground.Frame at={camera.on_paper.placement}>
      <ground.Field/>
      <ground.TrackFrame><ground.Surface/></ground.TrackFrame>
      <ground.Fences/>
    </ground.Frame>
    <SheetOverlay viewport={camera.on_paper}/>
  </svg>
}

pub view SheetOverlay(viewport: Viewport) {
  live centers = pegs(document.layout)
  live labels = sheet_labels(document.layout, @centers, viewport)

  for peg in @centers key peg.name {
    for tie in peg.ties key tie.corner {
      <Rule
        from={viewport.pixel_of(tie.from)}
        to={viewport.pixel_of(peg.at)}
        class="tape"
        class.a={peg.name == "A"}
        class.b={peg.name == "B"}
      />
    }
  }

  <JointLines viewport={viewport}/>
  for i, length in tape_lengths(@centers, @labels, viewport) key i {
    (from, to) = (length.stroke.from, length.stroke.to)
    <Slanted at={(from + to) / 2.0} degrees={upright_degrees(to - from)} words={length.text}/>
  }

  // Where dots overlap, that of a corner which is taped from is on top.
  for label in @labels.filter(it => it.has_leader).reversed() { <Leader label={label}/> }
  for label in @labels {
    match label.kind {
      :corner => <Pinned at={label.at} class="corner"><CornerNumber number={label.text}/></Pinned>
      :peg => <PegLetter at={label.at} letter={label.text}/>
      :joint => <JointLetter at={label.at} letter={label.text}/>
    }
  }
}

view Leader(label: Label) {
  live end = label.at + Vec.toward((label.spot - label.at).angle()) * (label_radius - 1.0)

  <Rule from={label.spot} to={@end} class="leader"/>
  <Pinned at={label.spot} class="spot"><circle r="2.2"/></Pinned>
}
