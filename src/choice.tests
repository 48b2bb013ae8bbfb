import ./policy { Rule }
import ./samples { offer }
import ./sets { AsnSet, BlockSet }

// The announcer of the route that the member gets.
fn winner(asn: Asn, offers: [Offer], rules: List<Rule> = []) -> Asn? {
  block = samples.block("192.0.2.0/24")
  (try best_route(
    Member { asn, may_announce: BlockSet([]), policy: rules },
    block,
    offers,
  )).announcer()
}

test "the shortest path wins, and then the lowest announcer" {
  expect winner(9, []) is none
  expect winner(9, [offer([1, 7, 8]), offer([2, 8])]) == 2
  expect winner(9, [offer([3, 8]), offer([1, 8]), offer([2, 8])]) == 1
}

test "a member gets no path that contains it" {
  offers = [offer([1, 9]), offer([2, 7, 8])]
  expect winner(1, offers) == 2
  expect winner(9, offers) == 2
  expect winner(9, offers[..1]) is none
}

test "a member that the best route is withheld from gets the second best" {
  offers = [offer([1], never_to: [8]), offer([2, 5], only: [7, 8]), offer([3, 4, 5])]
  expect winner(7, offers) == 1
  expect winner(8, offers) == 2
  expect winner(1, offers) == 3
}

test "a member that's both named and excluded is excluded" {
  expect winner(8, [offer([1], only: [8], never_to: [8])]) is none
}

test "a member's preference comes before a path's length" {
  offers = [offer([1]), offer([2, 5, 6]), offer([3, 5])]
  expect winner(9, offers, [Rule { from: AsnSet([2]), then: :prefer(101) }]) == 2
  expect winner(9, offers, [Rule { from: AsnSet([1]), then: :prefer(99) }]) == 3
}

test "a member that rejects the best route gets the second best" {
  offers = [offer([1]), offer([2, 5])]
  expect winner(9, offers, [Rule { from: AsnSet([1]), then: :reject }]) == 2
  expect winner(9, offers, [Rule { then: :reject }]) is none
}

test "no preference gets a member a route that it may not have" {
  offers = [offer([1, 9]), offer([2], never_to: [9]), offer([3, 4, 5])]
  expect winner(9, offers, [Rule { from: AsnSet([1, 2]), then: :prefer(Int.max_value()) }]) == 3
}
