// Withdraws a route after each of these pauses, and returns its penalty.
fn after_withdrawals(pauses: [Duration]) -> Penalty {
  var now = Clock.monotonic(), penalty: Penalty? = none
  for pause in pauses {
    now += pause
    penalty = Damping {}.penalize(penalty, :withdrawal, now)
  }

  penalty else panic("there was a withdrawal")
}

// How many whole seconds a route is suppressed for, after its last withdrawal.
fn suppression(pauses: [Duration]) -> Int? {
  penalty = after_withdrawals(pauses)
  ((try penalty.suppressed_until) - penalty.last_flap).seconds()
}

test "the third quick withdrawal suppresses a route, until 3000 has halved twice" {
  expect suppression([0s]) is none
  expect suppression([0s, 0s]) is none
  expect suppression([0s, 0s, 0s]) == 1800
}

test "a penalty halves in each half-life, and is forgotten once it's down to 100" {
  expect after_withdrawals([0s, 15m]).points == 1500
  expect after_withdrawals([0s, 30m]).points == 1250
  expect after_withdrawals([0s, 49m]).points == 1104
  expect after_withdrawals([0s, 50m]).points == 1000
  expect after_withdrawals([0s, 24h * 365 * 1000]).points == 1000
}

test "a route that's seldom withdrawn is never suppressed" {
  expect suppression(List.filled(1000, 16m)) is none
}

test "a withdrawal extends a suppression, even if it leaves the penalty under 2000" {
  expect after_withdrawals([0s, 0s, 0s, 29m]).points == 1785
  expect suppression([0s, 0s, 0s, 29m]) == 1125
  expect suppression([0s, 0s, 0s, 30m]) is none
}

test "the worst flapping is suppressed for an hour after it stops" {
  expect suppression(List.filled(1000, 1s)) == 3600
}

test "no route is suppressed for over an hour" (pauses: List<u32>) {
  expect (suppression([0s] + pauses.map(ms => Duration.from_ms(ms))) else 0) <= 3600
}
