import ./policy { Rule }
import ./samples { offer }
import ./sets { AsnSet }

// What member 9 is told of each route, by its announcer.
fn standings(routes: [Announced], rules: List<Rule> = []) -> List<(Asn, Standing, Int?)> {
  explain(samples.member(9, rules).value, samples.block("192.0.2.0/24"), routes, Clock.monotonic())
    .map(finding => (finding.route.announcer(), finding.standing, finding.rule))
}

fn in_use(offer: Offer) -> Announced { Announced { offer } }

fn suppressed(offer: Offer, wait: Duration = 1m) -> Announced {
  Announced { offer, suppressed_until: Clock.monotonic() + wait }
}

test "eligible routes go by preference, then by length and then by announcer" {
  offers = [offer([5, 8]), offer([1]), offer([3, 8, 8]), offer([4, 8]), offer([2, 8, 8, 8])]
  rules: List<Rule> = [
    Rule { from: AsnSet([1]), then: :prefer(Int.min_value()) },
    Rule { from: AsnSet([1, 2]), then: :prefer(Int.max_value()) },
  ]

  expect standings(offers.map(in_use), rules) == [
    (2, :eligible(Int.max_value()), 1),
    (4, :eligible(100), none),
    (5, :eligible(100), none),
    (3, :eligible(100), none),
    (1, :eligible(Int.min_value()), 0),
  ]
}

test "rejected routes come next, suppressed or not, and then damped ones, each by announcer" {
  routes = [
    suppressed(offer([2])),
    in_use(offer([5, 7])),
    suppressed(offer([1, 8, 8]), 1h),
    in_use(offer([6, 8, 8, 8])),
    suppressed(offer([4, 7, 8])),
  ]

  expect standings(routes, [Rule { through: AsnSet([7]), then: :reject }]) == [
    (6, :eligible(100), none),
    (4, :rejected, 0),
    (5, :rejected, 0),
    (1, :damped(1h), none),
    (2, :damped(1m), none),
  ]
}

test "a route whose return is overdue is still damped" {
  expect standings([suppressed(offer([1]), each(0s, -3s))]) == [(1, :damped(0s), none)]
}

test "nothing is said of a route that's withheld from the member, or that contains it" {
  hidden = each(offer([1], never_to: [9]), offer([1], only: [8]), offer([1, 9]), offer([9]))
  rules: List<Rule> = if each(false, true) { [Rule { then: :reject }] } else { [] }
  expect standings([each(in_use(hidden), suppressed(hidden))], rules) == []
}
