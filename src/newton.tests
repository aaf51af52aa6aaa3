fn gap(difference: F64) -> Gap { Gap { difference, size: 1.0 } }

test "it solves curved equations to the last digits, in any number of steps" {
  steps = each(1, 3, 50)
  end = follow(
    2,
    steps,
    (_, _) => true,
    (progress, point) => [
      gap(point[0].exp() - 1.0 - progress),
      gap(point[1] - point[0] * point[0]),
    ],
  )

  expect end.progress == 1.0 and end.steps >= steps
  expect end.point[0].is_near((2.0).ln(), 1e-15)
  expect end.point[1].is_near((2.0).ln().powi(2), 1e-15)
}

test "a step that's too long is halved" {
  end = follow(
    1,
    1,
    (_, _) => true,
    (progress, point) => [gap((point[0] - 20.0 * progress).atan())],
  )
  expect end.steps > 1 and end.point[0].is_near(20.0, 1e-13)
}

test "it stays on the solution that it started from, though others come nearer to its guess" {
  // Any whole number of turns could be added to this solution.
  steps = each(1, 2, 3, 7)
  end = follow(
    1,
    steps,
    (_, _) => true,
    (progress, point) => [gap((point[0] - 5.0 * progress * progress).sin())],
  )
  expect end.point[0].is_near(5.0, 1e-13)
}

test "it finds the last digits even if its slopes have gone stale" {
  end = follow(
    1,
    1,
    (_, _) => true,
    (progress, point) => [gap((point[0] - progress * 1e-12) * (1.0 + 9.0 * progress))],
  )
  expect end.point[0].is_near(1e-12, 1e-15)
}

test "it follows a coordinate that grows a billionfold, as an amount that moves by differences may" {
  end = follow(
    1,
    each(1, 10),
    (_, _) => true,
    (progress, point) => {
      wanted = (21.0 * progress).exp()
      [Gap { difference: 1.0 + point[0] - wanted, size: wanted }]
    },
  )

  expect (end.point[0] / (21.0).exp()).is_near(1.0, 1e-8)
}

test "it stops where the solution ceases to exist" {
  // (x + 1)^2 = 1 - 2.5 progress has no solution past 0.4.
  _ = follow(
    1,
    7,
    (_, _) => true,
    (progress, point) => [gap((point[0] + 1.0).powi(2) - 1.0 + 2.5 * progress)],
  ) catch e {
    expect e is :stuck(last) and last.progress.is_near(0.4, 0.001)
    return
  }

  expect false
}

test "it stops at a stretch with no solution, wherever that is and however short" {
  (middle, reach) = (each(0.2, 0.45, 0.5, 0.77), each(0.15, 0.01, 0.001))
  (steps, is_fold) = (each(1, 2, 3, 10), each(false, true))
  _ = follow(
    1,
    steps,
    (_, _) => true,
    (progress, point) => {
      // This is 1 at the start, and below zero within reach of the middle.
      room = ((progress - middle).powi(2) - reach.powi(2)) / (middle.powi(2) - reach.powi(2))
      level = if is_fold { (point[0] + 1.0).powi(2) } else { point[0].exp() }
      [gap(level - room)]
    },
  ) catch e {
    expect e is :stuck(last) and last.progress.is_near(middle - reach, 1e-4)
    return
  }

  expect false
}

test "a gap that isn't a number is never taken for a solution" {
  expect follow(
    1,
    2,
    (_, _) => true,
    (progress, point) => [gap(if progress > 0.6 { F64.nan() } else { point[0] })],
  ) fails :stuck(_)
}

test "it names a coordinate that the equations leave open" {
  expect follow(
    2,
    1,
    (_, _) => true,
    (progress, point) => [gap(point[0] - progress), gap(2.0 * (point[0] - progress))],
  ) fails :undetermined(1)
}

test "such a coordinate takes only a few steps for each doubling, whether it rises or falls" {
  sign = each(1.0, -1.0)
  end = follow(
    1,
    1,
    (_, _) => true,
    (progress, point) => {
      wanted = (21.0 * progress).exp()
      [Gap { difference: 1.0 + sign * point[0] - wanted, size: wanted }]
    },
  )

  expect end.steps <= 5 * 30  // It doubles 30 times.
}

test "a coordinate that magnifies another's error takes no more steps, however much it does so" {
  (gain, steps) = (each(1.0, 30.0, 1e3, 1e4), each(1, 10))
  end = follow(
    2,
    steps,
    (_, _) => true,
    (progress, point) => {
      error = point[0] - progress * progress / gain
      [gap(error), Gap { difference: point[1] - gain * (1.0 + progress) * error, size: gain }]
    },
  )

  expect end.steps <= steps + 3
  expect end.point[0].is_near(1.0 / gain, 1e-15) and end.point[1].is_near(0.0, 1e-12)
}

test "it follows equations that are too nearly the same for rough slopes to tell apart" {
  end = follow(
    2,
    each(1, 10),
    (_, _) => true,
    (progress, point) => {
      apart = point[0] - point[1]
      [gap((9.0 * apart).expm1() / 9.0), gap(apart + 1e-6 * (point[0].expm1() - 20.0 * progress))]
    },
  )

  expect end.point[0].is_near((21.0).ln(), 1e-8) and end.steps < 100
}

test "a coordinate's first move has the sign of its slope, however steep or slight that is" {
  (sign, wanted) = each((1.0, Direction.up), (-1.0, Direction.down))
  slope = sign * each(1e-10, 1e-5, 1.0, 1e6)
  expect first_move(2, 1, (progress, point) => [
    gap(point[0].exp() - 1.0 - progress),
    gap(point[1].exp() - 1.0 - slope * point[0]),
  ]) == wanted
}

test "it's the first move that counts, even if the coordinate soon turns back" {
  expect first_move(1, 0, (progress, point) => [
    gap(point[0] + progress - 1e6 * progress.powi(2) - 1e12 * progress.powi(3)),
  ]) == :down
}

test "a coordinate with no slope is still, though it's rounded or moves later" {
  power = each(2, 3)
  expect first_move(1, 0, (progress, point) => [gap(point[0] + progress.powi(power))]) == :still

  weight = each(1.0, -1.0, 1e6, -1e6)
  expect first_move(2, 1, (progress, point) => [
    gap(point[0].exp() - 1.0 - progress),
    gap(point[1] / weight + (0.7 * point[0].exp() - 0.7 * progress - 0.7)),
  ]) == :still
}

test "there's no first move if the equations leave any coordinate open" {
  expect first_move(2, 0, (progress, point) => [gap(point[0] + progress), gap(0.0)])
    == :undetermined
}
