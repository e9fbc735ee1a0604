// Why counting fences tells inside from outside. Nothing here runs: it is all proof.
//
// The number of fences due east of a walker can only change between odd and even when the walker
// touches a fence.
import ./segment { Point, Segment, Shares, are_apart_at, is_within, never_within, side }

// Whether a fence is due east of a point. A corner that is level with the point counts as south.
pub spec fn blocks_east(fence: Segment, point: Point) -> Bool {
  (fence.from.y <= point.y < fence.to.y and side(fence, point) > 0)
    or (fence.to.y <= point.y < fence.from.y and side(fence, point) < 0)
}

pub spec fn is_odd_from(fences: [Segment], point: Point) -> Bool {
  fences.count(fence => blocks_east(fence, point)) % 2 == 1
}

pub spec fn is_clear_of(fences: [Segment], segment: Segment, reach: Int) -> Bool {
  every fence in fences { never_within(segment, fence, reach) }
}

pub spec fn is_loop(fences: [Segment]) -> Bool {
  fences.size > 0
    and fences[fences.size - 1].to == fences[0].from
    and every i in 1..fences.size { fences[i - 1].to == fences[i].from }
}

pub proof fn walk_keeps_parity(fences: [Segment], walk: [Point]) {
  require is_loop(fences), walk.size > 0
  claim if every i in 1..walk.size {
    is_clear_of(fences, Segment { from: walk[i - 1], to: walk[i] }, 0)
  } {
    is_odd_from(fences, walk[0]) == is_odd_from(fences, walk[walk.size - 1])
  }

  if walk.size > 1 {
    walk_keeps_parity(fences, walk[..walk.size - 1])
    step_keeps_parity(fences, Segment { from: walk[walk.size - 2], to: walk[walk.size - 1] })
  }
}

// If no fence is within reach of a spine, then all that is within reach is on one side of them.
pub proof fn reach_keeps_parity(fences: [Segment], spine: Segment, reach: Int, point: Point) {
  require is_loop(fences), is_clear_of(fences, spine, reach), is_within(point, spine, reach)
  claim is_odd_from(fences, point) == is_odd_from(fences, spine.from)

  step = Segment { from: spine.from, to: point }
  prove every near: Shares {
    if near.are_proper()
        and not are_apart_at(
          spine,
          Segment { from: point, to: point },
          reach,
          near.i,
          near.j,
          near.n,
        ) {
      is_clear_of(fences, step, 0)
    }
  } by {
    prove every fence in fences { never_within(step, fence, 0) } by {
      prove every at: Shares {
        if at.are_proper() { are_apart_at(step, fence, 0, at.i, at.j, at.n) }
      } by {
        stays_within_reach(spine, fence, reach, point, near, at)
      }
    }
  }

  step_keeps_parity(fences, step)
}

// On the way from a spine's end to a point that is within reach, a walker never leaves that reach.
// `near` is the place on the spine that is near the point, and `at` is how far the walker has come.
proof fn stays_within_reach(
  spine: Segment,
  fence: Segment,
  reach: Int,
  point: Point,
  near: Shares,
  at: Shares,
) {
  require never_within(spine, fence, reach), near.are_proper(), at.are_proper()
  require not are_apart_at(spine, Segment { from: point, to: point }, reach, near.i, near.j, near.n)
  claim are_apart_at(Segment { from: spine.from, to: point }, fence, 0, at.i, at.j, at.n)

  level = Shares { i: near.i * at.i, j: near.n * at.j, n: near.n * at.n }
  prove level.are_proper()

  // A shadow walks the spine in step, and the fence is out of its reach while the walker isn't.
  prove are_apart_at(spine, fence, reach, level.i, level.j, level.n)

  // These are from the spine to the point, and from the walker to the fence.
  ux = near.n * point.x - (near.n - near.i) * spine.from.x - near.i * spine.to.x
  uy = near.n * point.y - (near.n - near.i) * spine.from.y - near.i * spine.to.y
  vx = (at.n - at.j) * fence.from.x
    + at.j * fence.to.x
    - (at.n - at.i) * spine.from.x
    - at.i * point.x
  vy = (at.n - at.j) * fence.from.y
    + at.j * fence.to.y
    - (at.n - at.i) * spine.from.y
    - at.i * point.y
  a_share_is_no_longer(ux, uy, near.n * reach, at.i, at.n)
  has_a_length(vx, vy)
}

proof fn has_a_length(x: Int, y: Int) {
  require x != 0 or y != 0
  claim x * x + y * y > 0
}

proof fn a_share_is_no_longer(x: Int, y: Int, length: Int, i: Int, n: Int) {
  require x * x + y * y <= length * length, 0 <= i <= n
  claim (i * x) * (i * x) + (i * y) * (i * y) <= (n * length) * (n * length)
}

// Each corner belongs to two fences, so the corners that a step passes cancel round the loop.
proof fn step_keeps_parity(fences: [Segment], step: Segment) {
  require is_loop(fences)
  claim if is_clear_of(fences, step, 0) {
    is_odd_from(fences, step.from) == is_odd_from(fences, step.to)
  }

  if is_clear_of(fences, step, 0) { only_end_corners_count(fences, step, fences.size) }
}

// Whether a corner is due east of some part of a step.
spec fn passes(step: Segment, corner: Point) -> Bool {
  (step.from.y < corner.y <= step.to.y and side(step, corner) < 0)
    or (step.to.y < corner.y <= step.from.y and side(step, corner) > 0)
}

proof fn only_end_corners_count(fences: [Segment], step: Segment, n: Int) {
  require is_loop(fences), is_clear_of(fences, step, 0), 1 <= n <= fences.size
  claim (is_odd_from(fences[..n], step.from) != is_odd_from(fences[..n], step.to))
    == (passes(step, fences[0].from) != passes(step, fences[n - 1].to))

  if n > 1 { only_end_corners_count(fences, step, n - 1) }
  changes_at_a_corner(step, fences[n - 1])
}

// A step that doesn't touch a fence can only gain or lose it by passing just one of its ends.
proof fn changes_at_a_corner(step: Segment, fence: Segment) {
  require never_within(step, fence, 0)
  claim (blocks_east(fence, step.from) != blocks_east(fence, step.to))
    == (passes(step, fence.from) != passes(step, fence.to))

  (p, q) = (side(fence, step.from), side(fence, step.to))
  (a, b) = (side(step, fence.from), side(step, fence.to))
  apart_do_not_straddle(step, fence)
  signs_agree(p, q, a, b, step.from.y, step.to.y, fence.from.y, fence.to.y)
}

// Any four points of a plane balance, if each is weighted by the triangle of the other three.
proof fn sides_balance(step: Segment, fence: Segment) {
  spec p = side(fence, step.from)
  spec q = side(fence, step.to)
  spec a = side(step, fence.from)
  spec b = side(step, fence.to)
  claim q - p == a - b
  claim q * step.from.x - p * step.to.x == a * fence.to.x - b * fence.from.x
  claim q * step.from.y - p * step.to.y == a * fence.to.y - b * fence.from.y
}

// Segments cross if the ends of each are on both sides of the other.
spec fn straddle(p: Int, q: Int, a: Int, b: Int) -> Bool {
  p != q and ((p <= 0 <= q and b <= 0 <= a) or (q <= 0 <= p and a <= 0 <= b))
}

proof fn apart_do_not_straddle(step: Segment, fence: Segment) {
  require never_within(step, fence, 0)

  spec p = side(fence, step.from)
  spec q = side(fence, step.to)
  spec a = side(step, fence.from)
  spec b = side(step, fence.to)
  claim not straddle(p, q, a, b)

  sides_balance(step, fence)
  if straddle(p, q, a, b) {
    at = if p < q { Shares { i: -p, j: a, n: q - p } } else { Shares { i: p, j: -a, n: p - q } }

    // That is where they would cross.
    prove not are_apart_at(step, fence, 0, at.i, at.j, at.n)
  }
}

// This is `changes_at_a_corner` with nothing left but the four sides and the four heights.
proof fn signs_agree(p: Int, q: Int, a: Int, b: Int, py: Int, qy: Int, ay: Int, by: Int) {
  require q - p == a - b, q * py - p * qy == a * by - b * ay, not straddle(p, q, a, b)

  spec blocks_p = (ay <= py < by and p > 0) or (by <= py < ay and p < 0)
  spec blocks_q = (ay <= qy < by and q > 0) or (by <= qy < ay and q < 0)
  spec passes_a = (py < ay <= qy and a < 0) or (qy < ay <= py and a > 0)
  spec passes_b = (py < by <= qy and b < 0) or (qy < by <= py and b > 0)
  claim (blocks_p != blocks_q) == (passes_a != passes_b)

  prove q * (py - ay) - p * (qy - ay) == a * (by - ay)
  prove q * (py - by) - p * (qy - by) == b * (by - ay)
}
