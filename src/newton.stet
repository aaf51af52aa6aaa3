// Follows the solution of nonlinear equations while a shock is applied a little at a time.
//
// `gaps_at(progress, point)` gives the equations' gaps as `progress` goes from 0, where there's no
// shock, to 1, where it's whole. The caller chooses how much of the shock is applied in between.
// With no shock, the solution is a point of zeros. A difference of 1 in any coordinate should be a
// large one.
//
// The equations may have other solutions. To stay on the one that it started from, however long the
// steps, it only takes slopes at points that it has reached, and only takes a step that those
// slopes can correct. Slopes that were taken at a guess could lead to any solution that's near it.
//
// The solution may also end partway through a step, and be back by the step's end. So the same
// slopes have to find it in the middle too.
import ./linear { Factors }

// How far apart an equation's two sides are, and the size of its terms.
pub data Gap { difference: F64, size: F64 }

pub fn Gap.relative(self) -> F64 { @difference / @size }

pub type Steps = Int where it >= 1

// The solution at some progress, and how many steps it took to get there.
pub data Waypoint { progress: F64, point: List<F64>, steps: Int }

pub type Failure = undetermined(coordinate: Size) | stuck(Waypoint)

// A step that fails is halved, down to this fraction of the progress so far, however many steps
// there are. So the first can be very short, as it must be if a shock dwarfs some account.
const shortest_step = 1e-7
const parts_of_a_step = 1 << 52  // A float can't hold a finer fraction of a step.

// A guess that's this far off is given up.
const longest_move = 0.5

// With this nudge, a slope's error from rounding is about 1e-10, which is well under `slope_noise`.
const nudge = 1e-6
const slope_noise = 1e-7

// Rough slopes are nudged only one way, which takes half the time but loses half the digits. That's
// nothing beside how far the slopes change over a long step. Where it matters, steps get short.
type Quality = stale | rough | fine
const long_step = 1e-3

// A step is done once its gaps are this small. The last one goes on until rounding stops it.
const near_enough = 1e-10

// A gap this small may be only rounding, which new slopes wouldn't mend.
const rounding = 1e-13

// Slopes cost far more than a step, so they're kept for as long as they work. They're stale once
// the solver has left the point where they were taken.
type Slopes { factors: Factors, quality: Quality }

// What the solver carries from one step to the next.
type Walk {
  now: Waypoint,
  trend: List<F64>,  // How fast each coordinate moved over the last step.
  slopes: Slopes,
  stride: Int,  // How many parts of a step to try next.
}

// `is_passable(from, to)` is false if a step between two solutions would jump a stretch that's
// ruled out, though the gaps may not show it.
pub fn follow(
  size: Size,
  steps: Steps,
  is_passable: fn(Waypoint, Waypoint) -> Bool,
  gaps_at: pure fn(F64, [F64]) -> List<Gap>,
) -> Waypoint {
  var walk = Walk.start(size, gaps_at)
  for step in 0..steps { walk.cover(step, steps, is_passable, gaps_at) }

  point = polish(walk.now.point, walk.slopes.factors, point => gaps_at(1.0, point))
  Waypoint { ..walk.now, point }
}

fn Walk.start(size: Size, gaps_at: pure fn(F64, [F64]) -> List<Gap>) -> Walk {
  zeros = List.filled(size, 0.0)
  factors = slopes_at(zeros, point => gaps_at(0.0, point), slope_noise) catch singular {
    fail Failure.undetermined(singular.column)
  }

  Walk {
    now: Waypoint { progress: 0.0, point: zeros, steps: 0 },
    trend: zeros,
    slopes: Slopes { factors, quality: :fine },
    stride: parts_of_a_step,
  }
}

// Gets to the end of one of the `steps` that were asked for, in shorter ones if it has to.
fn Walk.cover(
  edit self,
  step: Int,
  steps: Steps,
  is_passable: fn(Waypoint, Waypoint) -> Bool,
  gaps_at: pure fn(F64, [F64]) -> List<Gap>,
) {
  var done = 0
  while done < parts_of_a_step {
    parts = min(@stride, parts_of_a_step - done)
    progress = (F64(step) + F64(done + parts) / F64(parts_of_a_step)) / F64(steps)
    distance = progress - @now.progress
    if @solve_at(progress, gaps_at) is some(reached) and is_passable(@now, reached) {
      @move_to(reached)
      done += parts
    } else if @slopes.could_be_better(distance) {
      @renew_slopes(distance, gaps_at)
    } else {
      @halve_stride(parts, distance)
    }
  }
}

// Returns none unless the slopes that it has can find the solution there, and halfway there too.
fn Walk.solve_at(self, progress: F64, gaps_at: pure fn(F64, [F64]) -> List<Gap>) -> Waypoint? {
  distance = progress - @now.progress
  guess = List.filled_by(@trend.size, at => @now.point[at] + @trend[at] * distance)
  found = correct(guess, near_enough, @slopes.factors, point => gaps_at(progress, point))
  reached = Waypoint { progress, point: found.point, steps: @now.steps + 1 }
  is_solved = found.gap <= near_enough and is_solved_midway(@now, reached, @slopes.factors, gaps_at)
  if is_solved { reached } else { none }
}

fn Walk.move_to(edit self, take reached: Waypoint) {
  distance = reached.progress - @now.progress
  @trend = List.filled_by(@trend.size, at => (reached.point[at] - @now.point[at]) / distance)
  @now = reached
  @slopes.quality = :stale
  @stride = min(@stride * 2, parts_of_a_step)
}

// Whether taking them again might help with a step of this distance.
fn Slopes.could_be_better(self, distance: F64) -> Bool {
  match @quality {
    :stale => true
    :rough => distance < long_step
    :fine => false
  }
}

fn Walk.renew_slopes(edit self, distance: F64, gaps_at: pure fn(F64, [F64]) -> List<Gap>) {
  quality: Quality = if distance < long_step { :fine } else { :rough }
  factors = slopes_at(
    @now.point,
    point => gaps_at(@now.progress, point),
    is_rough: quality == :rough,
  ) catch _ {
    fail Failure.stuck(@now)
  }

  @slopes = Slopes { factors, quality }
}

// This follows a step that failed, which had so many `parts` and covered that `distance`.
fn Walk.halve_stride(edit self, parts: Int, distance: F64) {
  @stride = parts / 2
  if @stride == 0 or distance / 2.0 < shortest_step * @now.progress { fail Failure.stuck(@now) }
}

// Slopes only correct a point at which they're out by less than half. As a solution nears its end,
// some slope shrinks to nothing. If that followed a parabola, it couldn't do so within a step whose
// start, middle and end all pass.
fn is_solved_midway(
  from: Waypoint,
  to: Waypoint,
  slopes: Factors,
  gaps_at: pure fn(F64, [F64]) -> List<Gap>,
) -> Bool {
  progress = (from.progress + to.progress) / 2.0
  guess = List.filled_by(from.point.size, at => (from.point[at] + to.point[at]) / 2.0)
  correct(guess, near_enough, slopes, point => gaps_at(progress, point)).gap <= near_enough
}

// It's `still` if it moves by no more than rounding.
pub type Direction = up | down | still | undetermined

// Which way a coordinate of the solution moves with vanishingly little progress.
//
// The slopes alone can't say, since their own error may be all that they show. So this tries ever
// more progress, until the move stands out from rounding and grows in proportion to it.
pub fn first_move(
  size: Size,
  coordinate: Size,
  gaps_at: pure fn(F64, [F64]) -> List<Gap>,
) -> Direction {
  start = List.filled(size, 0.0)
  slopes = slopes_at(start, point => gaps_at(0.0, point), slope_noise) catch _ {
    return :undetermined
  }

  (above, below) = (gaps_at(nudge, start), gaps_at(-nudge, start))
  trend = slopes.solve(List.filled_by(above.size, row => {
    (below[row].relative() - above[row].relative()) / (2.0 * nudge)
  }))

  weights = slopes.weights(coordinate)
  noise = rounding * weights.sum(weight => weight.abs())
  speed = max(length_of(trend, start), 1.0)
  var progress = rounding / speed, last_move = 0.0
  while progress * speed < longest_move {
    // This is the trend's guess, with one of Newton's corrections. Taking it both ways cancels the
    // part of the move that goes by the square of the progress.
    both_ways = [progress, -progress].map(signed => {
      guess = trend.map(slope => slope * signed)
      var corrected = guess[coordinate]
      for row, gap in gaps_at(signed, guess) { corrected -= weights[row] * gap.relative() }
      corrected
    })

    move = (both_ways[0] - both_ways[1]) / 2.0
    if last_move.abs() > noise and (move / last_move).is_near(4.0, 0.2) {
      return if move > 0.0 { :up } else { :down }
    }

    last_move = move
    progress *= 4.0
  }

  :still
}

// Takes a solution that's near enough on to its last digits.
fn polish(point: [F64], slopes: Factors, gaps_at: pure fn([F64]) -> List<Gap>) -> List<F64> {
  found = correct(point, 0.0, slopes, gaps_at)
  if found.gap <= rounding { return found.point }

  newer = slopes_at(found.point, gaps_at) catch _ { return found.point }
  correct(found.point, 0.0, newer, gaps_at).point
}

// A point, and its largest gap.
type Corrected { point: List<F64>, gap: F64 }

// Newton's method with fixed slopes, which returns the best point that it saw. The moves have to
// keep halving. That ends the loop, and only happens where the slopes still hold.
//
// They're judged two at a time. With a high elasticity, the move that mends a price throws an
// amount off, and the next has to be about as long to bring it back.
fn correct(
  guess: [F64],
  goal: F64,
  slopes: Factors,
  gaps_at: pure fn([F64]) -> List<Gap>,
) -> Corrected {
  var point = copy guess, gaps = gaps_at(guess)
  var limit = longest_move, next_limit = longest_move
  var best = Corrected { point, gap: largest(gaps) }
  while best.gap > goal and largest(gaps).is_finite() {
    move = slopes.solve(gaps.map(gap => -gap.relative()))
    length = length_of(move, guess)
    if not (length < limit) { break }

    (limit, next_limit) = (next_limit, length / 4.0)
    for at, change in move { point[at] += change }
    gaps = gaps_at(point)
    if largest(gaps) < best.gap { best = Corrected { point, gap: largest(gaps) } }
  }

  best
}

// A coordinate that has grown large is measured against its own size.
fn length_of(move: [F64], start: [F64]) -> F64 {
  var longest = 0.0
  for at, change in move {
    longest = max(longest, change.abs() / max(start[at].abs(), 1.0))
  }

  longest
}

// A gap that isn't a number counts as infinite.
fn largest(gaps: [Gap]) -> F64 {
  var found = 0.0
  for gap in gaps {
    if gap.relative().is_nan() { return F64.infinity() }
    found = max(found, gap.relative().abs())
  }

  found
}

// The factored Jacobian of the relative gaps, by central differences unless it `is_rough`. A slope
// no larger than `noise` counts as zero.
fn slopes_at(
  point: [F64],
  gaps_at: pure fn([F64]) -> List<Gap>,
  noise: F64 = 0.0,
  is_rough: Bool = false,
) -> Factors {
  gaps = gaps_at(point)
  var columns = List.filled(point.size, List<F64>())
  columns.parallel_chunks(1, (at, edit column) => {
    var nudged = copy point
    nudged[at] = point[at] + nudge
    above = gaps_at(nudged)
    nudged[at] = point[at] - nudge
    (below, span) = if is_rough { (copy gaps, nudge) } else { (gaps_at(nudged), 2.0 * nudge) }
    column[0] =
      List.filled_by(above.size, row => (above[row].difference - below[row].difference) / span)
  })

  rows = List.filled_by(gaps.size, row => columns.map(column => column[row] / gaps[row].size))
  linear.factor(rows, point.size, noise)
}
