import ./policy { Rule }
import ./samples { offer }
import ./sets { AsnSet }

fn home() -> Block { samples.block("192.0.2.0/24") }

fn with_member(asn: Asn) -> Tables {
  var tables = Tables()
  tables.open_feed(samples.member(asn))
  tables
}

// Takes all of a member's updates, and returns their paths, with [] for a withdrawal.
fn Tables.take_paths(edit self, asn: Asn) -> List<List<Asn>> {
  var paths = List<List<Asn>>()
  for block in @stale_blocks(asn) {
    update = @take_update(asn, block) else continue
    paths.push(if update.route is some(route) { route.path } else { [] })
  }

  expect not @has_stale_blocks(asn)
  paths
}

test "a member hears of its best route, then the next best, and then that there's none" {
  var tables = with_member(9)
  tables.set_offer(1, home(), offer([1]))
  expect tables.take_paths(9) == [[1]]
  tables.set_offer(2, home(), offer([2, 5]))
  expect tables.take_paths(9).is_empty()
  tables.set_offer(1, home(), none)
  expect tables.take_paths(9) == [[2, 5]]
  tables.set_offer(2, home(), none)
  expect tables.take_paths(9) == [[]]
}

test "a slow member hears only the net change" {
  var tables = with_member(9)
  tables.set_offer(1, home(), offer([1, 5]))
  tables.set_offer(1, home(), offer([1, 6]))
  expect tables.take_paths(9) == [[1, 6]]
  tables.set_offer(1, home(), none)
  tables.set_offer(1, home(), offer([1, 6]))
  expect tables.take_paths(9).is_empty()
}

test "a change of audience reaches only those that it adds or removes" {
  var tables = with_member(9)
  tables.open_feed(samples.member(8))
  tables.set_offer(1, home(), offer([1]))
  expect tables.take_paths(8) == [[1]] and tables.take_paths(9) == [[1]]
  tables.set_offer(1, home(), offer([1], never_to: [8]))
  expect tables.take_paths(8) == [[]] and tables.take_paths(9).is_empty()
}

test "a new feed starts with the whole table" {
  var tables = with_member(9)
  tables.set_offer(1, home(), offer([1]))
  expect tables.take_paths(9) == [[1]]
  tables.close_feed(9)
  tables.open_feed(samples.member(9))
  expect tables.take_paths(9) == [[1]]
}

test "a member's table is as of its last update" {
  var tables = with_member(9)
  tables.set_offer(1, home(), offer([1]))
  expect tables.route_of(9, home()) is none
  expect tables.take_paths(9) == [[1]]
  tables.set_offer(1, home(), offer([1, 5]))
  expect tables.blocks_of(9) == [home()]
  tables.set_offer(1, home(), none)
  expect tables.blocks_of(9) == [home()] and tables.route_of(9, home()) == offer([1]).route
  expect tables.take_paths(9) == [[]]
  expect tables.blocks_of(9).is_empty()
}

test "blocks are listed by address, whatever order they came in" {
  names: List<Str> = [
    "9.0.0.0/8", "10.0.0.0/8", "10.0.0.0/16", "200.0.0.0/8", "::/0", "::1", "1::/16",
  ]
  blocks = names.map(name => samples.block(name))
  var tables = with_member(9)
  for block in reverse blocks { tables.set_offer(1, block, offer([1])) }
  expect tables.stale_blocks(9) == blocks and tables.blocks_of(9) == blocks
}

fn rejecting(announcer: Asn) -> Frozen<Member> {
  samples.member(9, [Rule { from: AsnSet([announcer]), then: :reject }])
}

test "a member that's behind across several policies hears only the net change" {
  var tables = with_member(9)
  for asn in 1..=3 { tables.set_offer(Asn(asn), home(), offer([Asn(asn)])) }
  expect tables.take_paths(9) == [[1]]
  last = each(1, 2)
  for rejected in [1, 3, last] {
    tables.set_member(rejecting(Asn(rejected)))
    expect tables.route_of(9, home()) == offer([1]).route
    tables.finish_rescan(9)
  }

  paths = tables.take_paths(9)
  expect if last == 1 { paths == [[2]] } else { paths.is_empty() }
}

test "an update that comes before the rescan follows the new policy, and isn't repeated" {
  var tables = with_member(9)
  for asn in 1..=3 { tables.set_offer(Asn(asn), home(), offer([Asn(asn)])) }
  expect tables.take_paths(9) == [[1]]
  tables.set_member(rejecting(2))
  tables.set_offer(1, home(), none)
  expect tables.take_paths(9) == [[3]]
  tables.finish_rescan(9)
  expect tables.take_paths(9).is_empty()
}

test "only the blocks whose routes a new policy changes become stale" {
  away = samples.block("198.51.100.0/24")
  var tables = with_member(9)
  tables.set_offer(1, home(), offer([1]))
  tables.set_offer(2, away, offer([2]))
  expect tables.take_paths(9) == [[1], [2]]
  tables.set_member(rejecting(2))
  for block in [home(), away].first_items(each(0..=2)) { tables.rejudge(9, block) }
  tables.finish_rescan(9)
  expect tables.stale_blocks(9) == [away] and tables.take_paths(9) == [[]]
}
