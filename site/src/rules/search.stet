// Looks for a place where a track fits. The search only proposes, and the layout's own verdict
// decides, so it may miss a very tight fit but can't offer a false one.
import ./boundary { farthest }
import ./layout { Layout, Place }
import ./lengths { to_meters, to_millimeters }
import ./segment { Point, Segment, distance_between }
import ./track { shortest_lap, widest_radius }
import ./track_frame { center_a }
import ./vec { Vec, pi }

const grid_cells = 7
const angles_tried = 12
const seeds_climbed = 5
const round_seeds_climbed = 3
const first_step = 4.0
const last_step = 0.008
const moves_per_step = 30
const halvings = 5
const lap_step = 10_000

// A changed radius has to leave this many meters to spare, if any does.
const comfortable_room = 0.1

// Moves and turns the track to where it has most room. Its bends change only if they have to.
pub fn fitted(layout: Layout) -> Layout? {
  claim if result is some(found) {
    found.verdict() is :fits(_)
      and found.boundary == layout.boundary
      and found.margin == layout.margin
      and found.track.lap == layout.track.lap
      and found.track.lanes == layout.track.lanes
  }

  // A layout that fits already is never given up, and keeps its bends.
  claim if layout.verdict() is :fits(_) { result is some(found) and found.track == layout.track }

  found = posed(layout, best_pose(layout))
  match (layout.verdict(), found.verdict()) {
    (:fits(room), :fits(found_room)) if found.track == layout.track and found_room > room => found
    (:fits(_), _) => layout
    (_, :fits(_)) => found
    else => none
  }
}

// An offer fits and is shorter, in whole tens of meters. Nothing else that was entered is changed.
spec fn is_fair_offer(asked: Layout, offer: Layout) -> Bool {
  offer.verdict() is :fits(_)
    and offer.track.lap < asked.track.lap
    and offer.track.lap % 10_000 == 0
    and offer.boundary == asked.boundary
    and offer.track.lanes == asked.track.lanes
    and offer.margin == asked.margin
}

// The longest lap that is found to fit, in tens of meters, among those shorter than the layout's.
pub fn shortened_to_fit(layout: Layout) -> Layout? {
  claim if result is some(offer) { is_fair_offer(layout, offer) }

  var best: Layout? = none
  var low = shortest_lap / lap_step, high = (layout.track.lap - 1) / lap_step
  while low <= high {
    tens = (low + high) / 2
    found = fitted(Layout { ..layout, track: layout.track.with_lap(tens * lap_step) })
    if found is none { high = tens - 1 } else { (best, low) = (found, tens + 1) }
  }

  best
}

// What the search may change, in meters and radians.
data Pose { middle: Vec, angle: F64, radius: F64 }

fn posed(layout: Layout, pose: Pose) -> Layout {
  // Half a turn makes no difference to the fit, so the finish stays at about the same end.
  half_turns = ((layout.place.radians() - pose.angle) / pi).round()
  place = Place.near(pose.middle, pose.angle + half_turns * pi)
  Layout { ..layout, place, track: layout.track.with_radius(to_millimeters(pose.radius)) }
}

fn best_pose(layout: Layout) -> Pose {
  seeds = seeds_for(layout)
  same_bends = best_climb(layout, seeds, may_reshape: false)
  if posed(layout, same_bends).verdict().is_fit() { return same_bends }

  // A track that is far too long for the field lies badly everywhere, so start from round ones too.
  round = layout.track.with_radius(widest_radius(layout.track.lap, layout.track.lanes))
  round_seeds = seeds_for(Layout { ..layout, track: round })
  roomiest = best_climb(layout, seeds + round_seeds[..round_seeds_climbed], may_reshape: true)
  if score(layout, roomiest, last_step) < comfortable_room { return roomiest }

  // The roomiest shape may be far from the one that was asked for, so close in between them.
  var nearest = roomiest, refused_radius = same_bends.radius
  for _ in 0..halvings {
    radius = ((nearest.radius + refused_radius) / 2.0).round_to(2)
    nearer = climbed(layout, Pose { ..nearest, radius }, may_reshape: false)
    is_comfortable = score(layout, nearer, last_step) >= comfortable_room
    if is_comfortable and posed(layout, nearer).verdict().is_fit() {
      nearest = nearer
    } else {
      refused_radius = radius
    }
  }

  nearest
}

// The present pose, and the most promising of a grid of others, each at a different angle.
fn seeds_for(layout: Layout) -> List<Pose> {
  radius = to_meters(layout.track.radius)
  present = Pose { middle: layout.place.middle.in_meters(), angle: layout.place.radians(), radius }
  (low, high) = Vec.bounds(layout.boundary.corners.map(corner => corner.in_meters()))
  middles = List.filled_by(grid_cells * grid_cells, i => Vec {
    x: low.x + (high.x - low.x) * (F64(i % grid_cells) + 0.5) / F64(grid_cells),
    y: low.y + (high.y - low.y) * (F64(i / grid_cells) + 0.5) / F64(grid_cells),
  })

  var seeds = List<Pose>()
  for turn in 0..angles_tried {
    angle = pi * F64(turn) / F64(angles_tried)
    seeds.push(best_of(layout, middles.map(middle => Pose { middle, angle, radius }), first_step))
  }

  seeds.sort_by(seed => -score(layout, seed, first_step))
  [present] + seeds[..seeds_climbed]
}

fn best_climb(layout: Layout, seeds: [Pose], may_reshape: Bool) -> Pose {
  best_of(layout, seeds.map(seed => climbed(layout, seed, may_reshape)), last_step)
}

// Takes whichever step helps most, and then smaller ones when none does.
fn climbed(layout: Layout, from: Pose, may_reshape: Bool) -> Pose {
  var pose = from, step = first_step
  while step >= last_step {
    for _ in 0..moves_per_step {
      next = best_of(layout, [pose] + neighbors(layout, pose, step, may_reshape), step)
      if next == pose { break }
      pose = next
    }

    step /= 2.0
  }

  pose
}

fn neighbors(layout: Layout, pose: Pose, step: F64, may_reshape: Bool) -> List<Pose> {
  along = Vec.toward(pose.angle)
  lever = to_meters(layout.track.lap) / 8.0
  var near = List<Pose>()
  for by in [step, -step] {
    near.push(Pose { ..pose, middle: pose.middle + along * by })
    near.push(Pose { ..pose, middle: pose.middle + along.left() * by })
    near.push(Pose { ..pose, angle: pose.angle + by / lever })
    if may_reshape {
      // Past its limits the radius would make no difference, and smaller steps couldn't come back.
      reshaped = layout.track.with_radius(to_millimeters((pose.radius + by).round_to(2)))
      near.push(Pose { ..pose, radius: to_meters(reshaped.radius) })
    }
  }

  near
}

// The first of the poses that has the best score.
fn best_of(layout: Layout, poses: [Pose], blur: F64) -> Pose {
  poses.min_by(pose => -score(layout, pose, blur)) else panic("there is always a pose")
}

// About how many meters a pose has to spare. Fences within `blur` of the nearest count too, which
// smooths the ridges where two are equally near, and where a climb would otherwise stick.
fn score(layout: Layout, pose: Pose, blur: F64) -> F64 {
  track = layout.track.with_radius(to_millimeters(pose.radius))
  half = Vec.toward(pose.angle) * center_a(track).x
  spine = Segment { from: Point.nearest(pose.middle - half), to: Point.nearest(pose.middle + half) }
  distances = layout.boundary.fences().map(fence => distance_between(spine, fence))
  nearest = distances.min() else panic("a boundary has fences")
  reach = to_meters(track.outer_radius() + layout.margin)

  // Any pose on the field is better than one off it.
  if not layout.boundary.surrounds(Point.nearest(pose.middle)) {
    return -to_meters(farthest) - nearest
  }

  nearest - reach - blur * distances.sum(distance => ((nearest - distance) / blur).exp()).ln()
}
