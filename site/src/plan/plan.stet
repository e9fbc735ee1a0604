// The plan: the field from above, with the track on it.
import page
import ../state/camera
import ./ground
import ./verdict { VerdictBanner }

pub view Plan() {
  live placement = camera.placement

  task measure {
    camera.show_all()
    await page.watch_rect("#plan-frame", found => if found is some(box) {
      camera.resize(box.width, box.height)
    })
  }

  <section id="plan-frame" aria-label="Plan">
    <svg
      id="plan"
      viewBox="0 0 {camera.size.x} {camera.size.y}"
      role="group"
      aria-label="The field from above"
    >
      <g
        id="ground"
        transform="translate({@placement.x} {@placement.y}) scale({@placement.scale} {-@placement.scale})"
      >
        <ground.Field/>
        <ground.TrackFrame><ground.Surface/></ground.TrackFrame>
        <ground.Fences/>
      </g>
    </svg>
    <div class="plan-bar top"><VerdictBanner/></div>
  </section>
}
