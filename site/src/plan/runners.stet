// The runners of a race, and what they have left to run.
import ../rules/course { Course }
import ../rules/lengths { Micrometers, fine_to_meters, to_meters }
import ../rules/track_frame { runner_at }
import ../state/camera { to_screen }
import ../state/document
import ./drawing_kit { Pinned }

const least_runner_pixels = 7.0

pub view Runners(course: Course, left: Micrometers) {
  live track = course.track
  live place = document.layout.place
  live radius =
    max(to_meters(@track.lanes.width) * camera.placement.scale / 2.0, least_runner_pixels)

  for lane in 1..=@track.lanes.count {
    at = course.curve?.runner_at(lane, left) else runner_at(@track, lane, left)
    <Pinned at={to_screen(@place.on_field(at))} class="runner">
      <circle r={@radius}/>
      <text>"{lane}"</text>
    </Pinned>
  }

  <Pinned at={to_screen(@place.middle.in_meters())} class="race-clock">
    <text>
      if left > 0 { "{fine_to_meters(left).ceil()} m to go" } else { "A dead heat" }
    </text>
  </Pinned>
}
