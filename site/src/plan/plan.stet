// The plan: the field from above, with the track on it.
import icons { Icon }
import page
import extra/gestures
import ../state/camera
import ../state/playback
import ../state/pointer
import ../state/selection
import ../state/sketch
import ../state/steps
import ./corners
import ./dimensions
import ./fit_button { FitButton }
import ./grips
import ./ground
import ./paint
import ./runners { Runners }
import ./sheet_plan { PaperPlan, SheetOverlay }
import ./sketching { Sketch, SketchButtons }
import ./verdict { VerdictBanner }

const zoom_step = 1.5

pub view Plan() {
  task measure {
    camera.show_all()
    await page.watch_rect("#plan-frame", found => if found is some(box) {
      camera.resize(box.width, box.height)
    })
  }

  <section id="plan-frame" aria-label="Plan">
    <ground.Definitions/>
    <svg
      id="plan"
      class="plan"
      class.drawing={sketch.is_drawing}
      viewBox="0 0 {camera.size.x} {camera.size.y}"
      role="group"
      aria-label="The field from above"
      on.pointerdown={pointer.press(event)}
      on.pointermove={pointer.move(event)}
      on.pointerup={pointer.lift(event)}
      on.pointercancel={pointer.cancel(event)}
      on.wheel.prevent={camera.follow(gestures.wheel(event, always_zooms: true))}
    >
      <Ground/>
      <Overlay/>
    </svg>
    <div class="plan-bar top">
      if sketch.is_drawing {
        <SketchButtons/>
      } else {
        <VerdictBanner/>
        if steps.step is :field | :track { <FitButton/> }
      }
    </div>
    <div class="plan-bar bottom"><p class="hint">{steps.hint}</p><ZoomButtons/></div>
    if steps.step == :sheet { <PaperPlan/> }
  </section>
}

view Ground() {
  <ground.Frame at={camera.placement} id="ground">
    <ground.Field/>
    <ground.TrackFrame id="track">
      <ground.Surface/>
      if steps.step is :track | :marks and selection.course is some(course) {
        <paint.Paint course={course}/>
      }
      if steps.step == :track { <grips.TrackAreas/> }
    </ground.TrackFrame>
    <ground.Fences/>
  </ground.Frame>
}

view Overlay() {
  match steps.step {
    :field if sketch.is_drawing => <Sketch/>
    :field => <corners.CornerHandles/>
    :track => {
      <dimensions.Dimensions/>
      if selection.course is some(course) { <paint.Captions course={course}/> }
      <dimensions.Centers/>
      <grips.TrackHandles/>
    }
    :sheet => <SheetOverlay viewport={camera.on_screen}/>
    :marks => {
      <paint.Joints/>
      if playback.left is some(left) and selection.course is some(course) {
        <Runners course={course} left={left}/>
      } else {
        if selection.course is some(course) and selection.mark is some(mark) {
          <paint.Tapes course={course} mark={mark}/>
        }
        <dimensions.Centers/>
      }
    }
  }
}

view ZoomButtons() {
  <div class="zoom-buttons">
    <button class="icon" aria-label="Zoom out" on.click={camera.zoom_by(1.0 / zoom_step)}>
      <Icon name={icons.minus}/>
    </button>
    <button class="icon" aria-label="Zoom in" on.click={camera.zoom_by(zoom_step)}>
      <Icon name={icons.plus}/>
    </button>
    <button
      class="icon"
      aria-label="Show everything"
      data-tip="Show everything"
      on.click={camera.show_all()}
    >
      <Icon name={icons.maximize}/>
    </button>
  </div>
}
