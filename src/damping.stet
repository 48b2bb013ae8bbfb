// The penalty that a route collects by flapping, after RFC 2439.
import json { Json }

const flap_points = 1000
const forgotten_points = 100  // A penalty that has faded to this is forgotten.

pub type HalfLife = Int where 1 <= it <= 86_400
pub type Points = Int where 0 <= it <= 1_000_000_000

// A route is suppressed when its penalty passes `suppress_above`, until that has faded to
// `reuse_at`. With these defaults it takes three flaps, and lasts at most an hour.
pub data Damping is Json {
  half_life_seconds: HalfLife = 900,
  suppress_above: Points = 2000,
  reuse_at: Points = 750,
  max_penalty: Points = 12_000,
}
  where forgotten_points < reuse_at < suppress_above < max_penalty,
    "needs 100 < reuse_at < suppress_above < max_penalty",
    suppress_above >= flap_points, "needs suppress_above to be at least 1000"

// An announcement narrows a route if its tags shut out a network that the earlier ones let in, and
// widens it if they let in one that was shut out. It can do both.
pub data Retagging { narrows: Bool = false, widens: Bool = false }

pub type Flap = withdrawal | narrowing

// The two deadlines are worked out once, so that no rounding can make two readers disagree.
pub type Penalty {
  pub readonly points: Points,  // as of `last_flap`
  last_flap: MonotonicTime,
  pub readonly suppressed_until: MonotonicTime?,
  forgotten_at: MonotonicTime,
  pub readonly is_narrowing: Bool,  // The last flap was a narrowing, and no widening has followed.
}

// Returns a route's penalty once it has flapped again.
pub fn Damping.penalize(self, earlier: Penalty?, flap: Flap, now: MonotonicTime) -> Penalty {
  // One flap never suppresses a route, and another never ends a suppression.
  claim if earlier is none { result.suppressed_until is none }
  claim if earlier?.suppressed_until is some(end) and now < end {
    result.suppressed_until is not none
  }

  // Otherwise a route is suppressed just if its penalty has passed the limit.
  claim if not (earlier?.suppressed_until is some(end) and now < end) {
    (result.suppressed_until is not none) == (result.points > @suppress_above)
  }

  // A flap adds 1000 to whatever is left, up to the maximum.
  claim 1000 <= result.points <= min((earlier?.points else 0) + 1000, @max_penalty)
  claim result.is_narrowing == (flap is :narrowing)

  var points: Points = flap_points, was_suppressed = false
  if earlier is some(penalty) and penalty.as_of(now) is some(left) {
    points = min(@faded(left.points, now - left.last_flap) + flap_points, @max_penalty)
    was_suppressed = left.suppressed_until is not none
  }

  is_suppressed = was_suppressed or points > @suppress_above
  Penalty {
    points,
    last_flap: now,
    suppressed_until: if is_suppressed { now + @time_to_fade(points, @reuse_at) } else { none },
    forgotten_at: now + @time_to_fade(points, forgotten_points),
    is_narrowing: flap is :narrowing,
  }
}

// Returns a route's penalty once it has been announced again, given its penalty as of now.
pub fn Damping.after_announcement(
  self,
  current: Penalty?,
  change: Retagging,
  now: MonotonicTime,
) -> Penalty? {
  // Narrowing is a flap, but narrowing in steps is only one.
  claim if change.narrows {
    result
      == if not change.widens and current is some(penalty) and penalty.is_narrowing {
        penalty
      } else {
        @penalize(current, :narrowing, now)
      }
  }

  // Anything else is free, though after a widening the next narrowing is a new flap.
  claim if not change.narrows {
    result?.points == current?.points
      and result?.suppressed_until == current?.suppressed_until
      and (result?.is_narrowing == true) == (current?.is_narrowing == true and not change.widens)
  }

  var penalty = current
  if change.widens and edit penalty is some(kept) { kept.is_narrowing = false }
  is_flap = change.narrows and penalty?.is_narrowing != true
  if is_flap { @penalize(current, :narrowing, now) } else { penalty }
}

// Applies the deadlines that have passed, and returns none if the penalty is forgotten.
pub fn Penalty.as_of(self, now: MonotonicTime) -> Penalty? {
  // A suppression lasts exactly until its deadline.
  claim result?.suppressed_until
    == if @suppressed_until is some(end) and now < end { end } else { none }

  claim if result is some(left) { now < left.next_deadline() and left.points == @points }

  if @suppressed_until is some(end) and now < end { return self }
  if now < @forgotten_at { Penalty { ..self, suppressed_until: none } } else { none }
}

// When `as_of` will next have something to do.
pub fn Penalty.next_deadline(self) -> MonotonicTime { @suppressed_until else @forgotten_at }

fn Damping.faded(self, points: Points, elapsed: Duration) -> Points {
  half_lives = elapsed.float_seconds() / F64(@half_life_seconds)
  (F64(points) / F64(2).pow(half_lives)).round().to_int(0, points) else panic("time goes forward")
}

fn Damping.time_to_fade(self, points: Points, to: Points) -> Duration {
  half_lives = (F64(points) / F64(to)).log2()
  Duration.from_float_seconds(half_lives * F64(@half_life_seconds))
    else panic("points are positive")
}
