// Finds room for labels on a drawing, so that each can be read and plainly belongs to its own spot.
// One that is in the way moves aside, with a leader back to its spot. Every length is in pixels.
import ../rules/vec { Vec, pi }
import ./stroke { Stroke }

// A corner's disc has this radius, and every other label fits inside one.
pub const label_radius = 11.0

// A label's middle keeps this far from other things.
const from_a_label = 26.0
const from_a_spot = 15.0
const from_a_line = 13.0

// A label that has to move tries places on rings round its spot, this far apart out and round.
const step_out = 13.0
const step_round = 5.0

// The first ring clears a label that sits on the spot, and the last is over halfway across paper.
const smallest_ring = from_a_label
const largest_ring = 400.0

// From a crowd in the middle of the paper, a first ring that is any larger would be off it.
const largest_first_ring = 220.0

// Once a place will do, this many more rings are searched for a better one. The rest would be slow.
const extra_rings = 2

// Longer leaders have more room between them. So if a leader runs under a label, all are laid out
// again from these first rings, which go up in about even steps to the largest.
const wider_first_rings = [80.0, 150.0, largest_first_ring]

// A place costs the length of its leader. Each of its faults adds the pixels of leader that it is
// worth to be rid of that, so a fault that could mislead costs more than one that is only untidy.

// A leader that runs under another label seems to end there. That is worse than the longest leader.
const under_a_label_cost = 1000.0

// Where two leaders cross, the eye can leave by the wrong one.
const crossing_cost = 100.0

// A leader that passes within the clearance of another spot seems to point at it. This is for each
// pixel that it is too near, so going right over a spot is worse than a crossing.
const spot_clearance = 8.0
const stray_pixel_cost = 40.0

// A label on a tape or a fence hides a little of it, but can still be read.
const on_a_line_cost = 30.0

// A label that is nearer to another spot than to its own is misread only if its leader is missed.
const nearer_spot_cost = 20.0

// Two spots whose distances differ by less than this are equally near, but for rounding.
const rounding = 0.01

// A label that isn't needed is worth a short leader with a small fault, and is left out otherwise.
const most_spare_cost = 60.0

pub type Kind = corner | peg | joint

// It names `spot`, and is drawn round `at`. A leader is a line from the one to the other.
pub data Label {
  key text: Text,
  kind: Kind,
  spot: Vec,
  at: Vec,
  is_needed: Bool = true,
  has_leader: Bool = false,
}

pub fn Label.stroke(self) -> Stroke { Stroke { from: @spot, to: @at } }

// `wanted` has every label where it would be with nothing in its way, and `lines` are best avoided.
data Drawing { size: Vec, wanted: List<Label>, lines: List<Stroke>, placed: List<Label> = [] }

// The earlier labels have first choice. One whose spot is out of the frame is left out.
pub fn spread_out(wanted: [Label], lines: [Stroke], size: Vec) -> List<Label> {
  usual = placed_in_turn(wanted, lines, size, smallest_ring)
  if not runs_under_a_label(usual) { return usual }

  for first_ring in wider_first_rings {
    looser = placed_in_turn(wanted, lines, size, first_ring)
    has_as_many = looser.count(it => it.is_needed) >= usual.count(it => it.is_needed)
    if has_as_many and not runs_under_a_label(looser) { return looser }
  }

  usual
}

// Whether any leader runs under a label besides its own.
fn runs_under_a_label(labels: [Label]) -> Bool {
  labels.any(label => labels.count(other => label.stroke().distance_to(other.at) < from_a_line) > 1)
}

fn placed_in_turn(wanted: [Label], lines: [Stroke], size: Vec, first_ring: F64) -> List<Label> {
  var drawing = Drawing { size, wanted, lines }
  for label in wanted {
    if not drawing.holds(label.spot, 0.0) { continue }
    found = if drawing.can_stay(label) {
      some(label)
    } else {
      drawing.moved(label, max(first_ring, drawing.ring_clear_of_crowd(label.spot)))
    }

    if found is some(placed) { drawing.placed.push(placed) }
  }

  drawing.placed
}

fn Drawing.holds(self, point: Vec, margin: F64) -> Bool {
  margin <= point.x <= @size.x - margin and margin <= point.y <= @size.y - margin
}

fn Drawing.has_room_at(self, at: Vec) -> Bool {
  @holds(at, from_a_line) and @placed.all(other => other.at.distance_to(at) >= from_a_label)
}

fn Drawing.hides_a_spot(self, at: Vec) -> Bool {
  @wanted.any(other => other.spot.distance_to(at) < from_a_spot)
}

fn Drawing.covers_a_leader(self, at: Vec) -> Bool {
  @placed.any(other => other.stroke().distance_to(at) < from_a_line)
}

// With no leader, its own spot has to be much the nearest.
fn Drawing.can_stay(self, label: Label) -> Bool {
  near = label.at.distance_to(label.spot) + from_a_spot
  @has_room_at(label.at)
    and @wanted.count(other => other.spot.distance_to(label.at) < near) == 1
    and not @covers_a_leader(label.at)
}

// A crowd's labels stand well back, or the first of them would wall in the rest. By going as the
// square, this leaves up to five on the smallest ring, and sends fifteen to the largest first one.
fn Drawing.ring_clear_of_crowd(self, spot: Vec) -> F64 {
  crowd = @wanted.count(it => it.is_needed and it.spot.distance_to(spot) < from_a_label)
  min(F64(crowd * crowd), largest_first_ring)
}

// The label in the cheapest place that is found, searching outward a ring at a time.
fn Drawing.moved(self, label: Label, first_ring: F64) -> Label? {
  var best: Label? = none
  var cost_to_beat = if label.is_needed { F64.infinity() } else { most_spare_cost }
  var ring = first_ring, rings_to_go = extra_rings

  // No place costs less than its ring's radius.
  while ring < min(cost_to_beat, largest_ring) {
    if @cheapest_on_ring(label.spot, ring) is some((at, cost)) and cost < cost_to_beat {
      (best, cost_to_beat) = (Label { ..label, at, has_leader: true }, cost)
    }

    if cost_to_beat < under_a_label_cost {
      if rings_to_go == 0 { break }
      rings_to_go -= 1
    }

    ring += step_out
  }

  best
}

// The first place on a ring that has room and costs least, with its cost.
fn Drawing.cheapest_on_ring(self, spot: Vec, ring: F64) -> (Vec, F64)? {
  var cheapest: Vec? = none, least_cost = F64.infinity()
  places = (2.0 * pi * ring / step_round).to_int_clamped()
  for turn in 0..places {
    at = spot + Vec.toward(2.0 * pi * F64(turn) / F64(places)) * ring
    if not @has_room_at(at) or @hides_a_spot(at) { continue }
    cost = @cost_of(Stroke { from: spot, to: at })
    if cost < least_cost { (cheapest, least_cost) = (at, cost) }
  }

  (try cheapest, least_cost)
}

fn Drawing.cost_of(self, leader: Stroke) -> F64 {
  (spot, at) = (leader.from, leader.to)
  length = spot.distance_to(at)
  if @placed.any(other => leader.distance_to(other.at) < from_a_line) or @covers_a_leader(at) {
    return length + under_a_label_cost
  }

  // It can't keep farther from another spot than its own spot is.
  var stray = 0.0
  for other in @wanted {
    clear = min(other.spot.distance_to(spot), spot_clearance)
    stray = max(stray, clear - leader.distance_to(other.spot))
  }

  var cost = length + stray_pixel_cost * stray
  if @placed.any(other => other.stroke().crosses(leader)) { cost += crossing_cost }
  if @lines.any(line => line.distance_to(at) < from_a_line) { cost += on_a_line_cost }
  if @wanted.any(other => other.spot.distance_to(at) < length - rounding) {
    cost += nearer_spot_cost
  }

  cost
}
