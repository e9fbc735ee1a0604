// Finds room for labels on a drawing, so that each can be read and plainly belongs to its own spot.
// Every length is in pixels.
import ../rules/vec { Vec, pi }
import ./stroke { Stroke }

// A corner's disc has this radius, and every other label fits inside one.
pub const label_radius = 11.0

// A label's middle keeps this far from other things.
const from_a_label = 26.0
const from_a_spot = 15.0
const from_a_line = 13.0

// A leader is tried in rings, with this step between them, and this one between a ring's places.
const shortest_leader = 26.0
const longest_leader = 400.0
const step_out = 13.0
const step_round = 5.0

// A leader should pass no nearer than this to another spot.
const spot_clearance = 8.0

// From a crowd in the middle of the paper, a ring that is any larger would be off it.
const largest_first_ring = 220.0

// A label that isn't needed is left out if it would cost more than this.
const most_spare_cost = 60.0

// A leader that passes under another label is the last resort.
const tangle_cost = 1000.0

pub type Kind = corner | peg | joint

// It names `spot`, and is drawn round `at`. A leader is a line from the one to the other.
pub data Label {
  key text: Text,
  kind: Kind,
  spot: Vec,
  at: Vec,
  is_needed: Bool = true,
  has_leader: Bool = false,
}

pub fn Label.stroke(self) -> Stroke { Stroke { from: @spot, to: @at } }

// `wanted` has every label where it would be with nothing in its way, and `lines` are best avoided.
data Drawing { size: Vec, wanted: List<Label>, lines: List<Stroke>, placed: List<Label> = [] }

// The earlier labels have first choice. One whose spot is out of the frame is left out.
pub fn spread_out(wanted: [Label], lines: [Stroke], size: Vec) -> List<Label> {
  usual = lettered(wanted, lines, size, shortest_leader)
  if not has_tangle(usual) { return usual }

  // With longer leaders there is more room between them.
  for shortest in [80.0, 150.0, largest_first_ring] {
    looser = lettered(wanted, lines, size, shortest)
    has_as_many = looser.count(it => it.is_needed) >= usual.count(it => it.is_needed)
    if has_as_many and not has_tangle(looser) { return looser }
  }

  usual
}

fn has_tangle(labels: [Label]) -> Bool {
  labels.any(label => labels.count(other => label.stroke().distance_to(other.at) < from_a_line) > 1)
}

fn lettered(wanted: [Label], lines: [Stroke], size: Vec, shortest: F64) -> List<Label> {
  var drawing = Drawing { size, wanted, lines }
  for label in wanted {
    if not drawing.holds(label.spot, 0.0) { continue }
    found = if drawing.can_stay(label) { some(label) } else { drawing.moved(label, shortest) }
    if found is some(placed) { drawing.placed.push(placed) }
  }

  drawing.placed
}

fn Drawing.holds(self, point: Vec, margin: F64) -> Bool {
  margin <= point.x <= @size.x - margin and margin <= point.y <= @size.y - margin
}

fn Drawing.has_room_at(self, at: Vec) -> Bool {
  @holds(at, from_a_line) and @placed.all(other => other.at.distance_to(at) >= from_a_label)
}

fn Drawing.hides_a_spot(self, at: Vec) -> Bool {
  @wanted.any(other => other.spot.distance_to(at) < from_a_spot)
}

fn Drawing.covers_a_leader(self, at: Vec) -> Bool {
  @placed.any(other => other.stroke().distance_to(at) < from_a_line)
}

// With no leader, its own spot has to be much the nearest.
fn Drawing.can_stay(self, label: Label) -> Bool {
  near = label.at.distance_to(label.spot) + from_a_spot
  @has_room_at(label.at)
    and @wanted.count(other => other.spot.distance_to(label.at) < near) == 1
    and not @covers_a_leader(label.at)
}

// Tries the places round its spot, a ring at a time, and goes little past the first that will do.
fn Drawing.moved(self, label: Label, shortest: F64) -> Label? {
  // A crowd's labels stand well back, or the first of them would wall in the rest.
  crowd = @wanted.count(it => it.is_needed and it.spot.distance_to(label.spot) < from_a_label)
  var length = F64(crowd * crowd).clamp(shortest, largest_first_ring)
  var best: Label? = none, least = if label.is_needed { F64.infinity() } else { most_spare_cost }
  var longest = longest_leader
  while length < min(least, longest) {
    directions = (2.0 * pi * length / step_round).to_int_clamped()
    for turn in 0..directions {
      at = label.spot + Vec.toward(2.0 * pi * F64(turn) / F64(directions)) * length
      if not @has_room_at(at) or @hides_a_spot(at) { continue }
      cost = @cost_of(Stroke { from: label.spot, to: at })
      if cost < least {
        (best, least) = (Label { ..label, at, has_leader: true }, cost)
      }
    }

    if least < tangle_cost { longest = min(longest, length + shortest_leader + step_out) }
    length += step_out
  }

  best
}

// A leader's length, and as much more as it would be worth to be rid of each of its faults.
fn Drawing.cost_of(self, leader: Stroke) -> F64 {
  (spot, at) = (leader.from, leader.to)
  length = spot.distance_to(at)
  if @placed.any(other => leader.distance_to(other.at) < from_a_line) or @covers_a_leader(at) {
    return length + tangle_cost
  }

  // This is how far it strays toward another spot, which it could be taken to point at.
  var stray = 0.0
  for other in @wanted {
    clear = min(other.spot.distance_to(spot), spot_clearance)
    stray = max(stray, clear - leader.distance_to(other.spot))
  }

  var cost = length + 40.0 * stray
  if @placed.any(other => other.stroke().crosses(leader)) { cost += 100.0 }
  if @lines.any(line => line.distance_to(at) < from_a_line) { cost += 30.0 }
  if @wanted.any(other => other.spot.distance_to(at) < length - 0.01) { cost += 20.0 }
  cost
}
