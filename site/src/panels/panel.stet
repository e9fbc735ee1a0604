// The panel beside the plan, with a tab for each step.
import icons { Icon }
import widgets/tabs
import ../state/sketch
import ../state/steps { Step }
import ./field_panel { FieldPanel }
import ./marks_panel { MarksPanel }
import ./sheet_panel { SheetPanel }
import ./track_panel { TrackPanel }

pub view Panel() {
  <aside class="panel" class.roomy={steps.step is :marks | :sheet}>
    <tabs.Tabs
      id="steps"
      aria-label="Steps"
      items={Step.all}
      selected={steps.step}
      on.select={steps.go_to(value)}
    >
      view label(step) { {step.label} }
    </tabs.Tabs>
    <tabs.Panel id="steps" class="panel-body" key={steps.step}>
      match steps.step {
        :field => <FieldPanel/>
        :track => <TrackPanel/>
        :marks => <MarksPanel/>
        :sheet => <SheetPanel/>
      }

      if not sketch.is_drawing and steps.step.next() is some(next) {
        <footer class="screen-only">
          <button on.click={steps.go_to(next)}>
            {next.invitation()}<Icon name={icons.arrow_right}/>
          </button>
        </footer>
      }
    </tabs.Panel>
  </aside>
}
