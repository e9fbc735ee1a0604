// The track's measurements, to read and to type.
import ../rules/layout { widest_margin }
import ../rules/lengths { shown, shown_fine }
import ../rules/track {
  Lanes, Lap, largest_offset, longest_lap, most_lanes, narrowest_lane, shortest_lap,
  tightest_radius, widest_lane, widest_radius,
}
import ../state/camera
import ../state/document
import ./number_field { NumberField }

const usual_laps: List<Lap> = [150_000, 200_000, 250_000, 300_000, 400_000]

pub view TrackPanel() {
  <Shape/>
  <LaneFields/>
  <Figures/>
}

fn set_lap(lap: Lap) {
  document.change(it => it.layout.track = it.layout.track.with_lap(lap))
  camera.show_all()
}

fn change_lanes(make_change: fn(edit Lanes)) {
  var lanes = copy document.track.lanes
  make_change(edit lanes)
  document.change(it => it.layout.track = it.layout.track.with_lanes(lanes))
}

view Shape() {
  live track = document.track

  <section>
    <h2>"Lap and bends"</h2>
    <div class="segmented" role="group" aria-label="Usual laps">
      for lap in usual_laps {
        <button aria-pressed={lap == @track.lap} on.click={set_lap(lap)}>"{lap / 1000} m"</button>
      }
    </div>
    <div class="fields">
      <NumberField
        label="Lap length"
        amount={@track.lap}
        low={shortest_lap}
        high={longest_lap}
        on.set={set_lap(value)}
      />
      <NumberField
        label="Bend radius"
        amount={@track.radius}
        low={tightest_radius}
        high={widest_radius(@track.lap, @track.lanes)}
        on.set={document.change(it => it.layout.track = it.layout.track.with_radius(value))}
      />
      <NumberField
        label="Angle"
        unit={:degrees}
        amount={document.layout.place.angle}
        low={-3600}
        high={3600}
        on.set={document.change(it => it.layout.place.angle = value.floor_mod(3600))}
      />
    </div>
  </section>
}

view LaneFields() {
  live lanes = document.track.lanes

  <section>
    <h2>"Lanes"</h2>
    <div class="fields">
      <NumberField
        label="Lanes"
        unit={:count}
        amount={@lanes.count}
        low={1}
        high={most_lanes}
        on.set={change_lanes(it => it.count = value)}
      />
      <NumberField
        label="Lane width"
        amount={@lanes.width}
        low={narrowest_lane}
        high={widest_lane}
        on.set={change_lanes(it => it.width = value)}
      />
      <NumberField
        label="Safety margin"
        amount={document.layout.margin}
        low={0}
        high={widest_margin}
        on.set={document.change(it => it.layout.margin = value)}
      />
    </div>
    <h3>"Distance is measured this far from the inside edge of"</h3>
    <div class="fields">
      <NumberField
        label="Lane 1"
        amount={@lanes.first_offset}
        low={0}
        high={largest_offset}
        on.set={change_lanes(it => it.first_offset = value)}
      />
      <NumberField
        label="Other lanes"
        amount={@lanes.other_offset}
        low={0}
        high={largest_offset}
        on.set={change_lanes(it => it.other_offset = value)}
      />
      <small class="muted">"Usually 0.2 m, or 0.3 m beside a raised curb."</small>
    </div>
  </section>
}

view Figures() {
  live track = document.track
  live width = 2 * document.layout.reach()

  <section>
    <h2>"What that makes"</h2>
    <dl class="figures">
      <div><dt>"Each straight"</dt><dd>"{shown_fine(@track.straight())} m"</dd></div>
      <div><dt>"Each bend, in lane 1"</dt><dd>"{shown_fine(@track.bend(1))} m"</dd></div>
      <div>
        <dt>"A lap of lane {@track.lanes.count}"</dt>
        <dd>"{shown_fine(@track.lap_in(@track.lanes.count))} m"</dd>
      </div>
      <div>
        <dt>"Ground needed, with the margin"</dt>
        <dd>"{shown_fine(@track.straight() + @width * 1000)} × {shown(@width)} m"</dd>
      </div>
    </dl>
  </section>
}
