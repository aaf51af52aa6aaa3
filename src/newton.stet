// Follows the solution of nonlinear equations while a shock is applied a little at a time.
//
// `gaps_at(share, point)` gives the equations' gaps with that share of the shock applied. With no
// shock, the solution is a point of zeros. A difference of 1 in any coordinate should be a large
// one.
import ./linear { Factors }

// How far apart an equation's two sides are, and the size of its terms.
pub data Gap { difference: F64, size: F64 }

pub fn Gap.relative(self) -> F64 { @difference / @size }

pub type Steps = Int where it >= 1

// A solution with `share` of the shock applied, and how many steps it took to get there.
pub data Progress { share: F64, point: List<F64>, steps: Int }

pub type Failure = undetermined(coordinate: Size) | stuck(Progress)

// A step that fails is halved, down to this many parts.
const parts_of_a_step = 4096

// With this nudge, a slope's error from rounding is about 1e-10, which is well under `slope_noise`.
const nudge = 1e-6
const slope_noise = 1e-7

// A step is done once its gaps are this small. The last one goes on until rounding stops it.
const near_enough = 1e-10

// A gap this small may be only rounding, which new slopes wouldn't mend.
const rounding = 1e-13

pub fn follow(size: Size, steps: Steps, gaps_at: pure fn(F64, [F64]) -> List<Gap>) -> Progress {
  var now = Progress { share: 0.0, point: List.filled(size, 0.0), steps: 0 }
  var trend = List.filled(size, 0.0)
  var slopes = slopes_at(now.point, point => gaps_at(0.0, point)) catch singular {
    fail Failure.undetermined(singular.column)
  }

  for step in 0..steps {
    var done = 0, stride = parts_of_a_step
    while done < parts_of_a_step {
      next = min(done + stride, parts_of_a_step)
      share = (F64(step) + F64(next) / F64(parts_of_a_step)) / F64(steps)
      distance = share - now.share
      guess = List.filled_by(size, at => now.point[at] + trend[at] * distance)
      goal = if share == 1.0 { 0.0 } else { near_enough }

      if correct(guess, goal, slopes, point => gaps_at(share, point)) is some(found) {
        trend = List.filled_by(size, at => (found.point[at] - now.point[at]) / distance)
        now = Progress { share, point: found.point, steps: now.steps + 1 }
        if found.slopes is some(newer) { slopes = newer }
        done = next
        stride = min(stride * 2, parts_of_a_step)
      } else {
        stride = (next - done) / 2
        if stride == 0 { fail Failure.stuck(now) }
      }
    }
  }

  now
}

// `slopes` is none if the earlier ones were good enough.
type Corrected { point: List<F64>, slopes: Factors? }

// Newton's method, which keeps the same slopes for as long as they work, since they cost far more
// than a move. Every move has to halve the largest gap. That ends the loop, and gives up on a guess
// that's so far off that it might be drawn to some other solution.
fn correct(
  take guess: List<F64>,
  goal: F64,
  earlier_slopes: Factors,
  gaps_at: pure fn([F64]) -> List<Gap>,
) -> Corrected? {
  var best = Corrected { point: guess, slopes: none }, are_slopes_fresh = false
  var gaps = gaps_at(best.point)
  if not largest(gaps).is_finite() { return none }

  while largest(gaps) > goal {
    wanted = gaps.map(gap => -gap.relative())
    move = if best.slopes is some(newer) {
      newer.solve(wanted)
    } else {
      earlier_slopes.solve(wanted)
    }

    moved = List.filled_by(move.size, at => best.point[at] + move[at])
    moved_gaps = gaps_at(moved)

    if largest(moved_gaps) <= largest(gaps) / 2.0 {
      best.point = moved
      gaps = moved_gaps
      are_slopes_fresh = false
    } else if largest(gaps) <= rounding or are_slopes_fresh {
      break
    } else {
      best.slopes = slopes_at(best.point, gaps_at) catch _ { break }
      are_slopes_fresh = true
    }
  }

  if largest(gaps) <= near_enough { best } else { none }
}

// A gap that isn't a number counts as infinite.
fn largest(gaps: [Gap]) -> F64 {
  var found = 0.0
  for gap in gaps {
    if gap.relative().is_nan() { return F64.infinity() }
    found = max(found, gap.relative().abs())
  }

  found
}

// The factored Jacobian of the relative gaps, by central differences.
fn slopes_at(point: [F64], gaps_at: pure fn([F64]) -> List<Gap>) -> Factors {
  var columns = List.filled(point.size, List<F64>())
  columns.parallel_chunks(1, (at, edit column) => {
    var nudged = copy point
    nudged[at] = point[at] + nudge
    above = gaps_at(nudged)
    nudged[at] = point[at] - nudge
    below = gaps_at(nudged)
    column[0] = List.filled_by(above.size, row => {
      (above[row].difference - below[row].difference) / (2.0 * nudge)
    })
  })

  gaps = gaps_at(point)
  rows = List.filled_by(gaps.size, row => columns.map(column => column[row] / gaps[row].size))
  linear.factor(rows, point.size, slope_noise)
}
