// Members that are behind on their updates.
import server/scenarios { becomes_true, checkpoint, wait }
import ./helpers {
  Config, Request, bulky_routes, fill_first_members_socket, hello, join, just_ten, many_blocks,
  receive, replay, send, send_and_read_once, with_server,
}

with scenarios

test "a member that stops reading holds nobody up, and catches up when it reads again" {
  blocks = many_blocks(1200)
  long_path = "1" + " 4000000000".repeat(20)
  with_server(() => {
    expect join("1") == "" and join("3") == ""
    expect send("1", blocks.map(block => "announce {block} {long_path}\n").join("")) == ""
    expect send("1", blocks[1..].map(block => "withdraw {block}\n").join("") + "sync\n")
      == "synced\n"
    expect join("2") == "announce 10.0.0.0/24 {long_path}\n"
    expect replay(send("3", "table\n")) == ["10.0.0.0/24 {long_path}"]
  })
}

test "a member that's behind on its updates can still withhold its route" {
  with_server(() => {
    expect join("1") == "" and join("2") == ""
    expect send("1", "announce ::/0 1\n") == ""
    _ = fill_first_members_socket()
    _ = send_and_read_once("1", "sync\nannounce ::/0 1 not:3\n")
    wait(30s)
    expect join("3") == ""
  })
}

type FewRequests = List<Request> where it.size <= 4

test "a change takes effect at once, whatever its member is still to be sent" (
  earlier: FewRequests,
  is_held_up_in_a_table: Bool,
) {
  (change, update, reply) = each(
    ("withdraw 2001:db8::/32", "withdraw 2001:db8::/32\n", ""),
    ("announce 2001:db8::/32 1 only:2", "withdraw 2001:db8::/32\n", ""),
    ("announce 2001:db8::/32 1 7", "announce 2001:db8::/32 1 7\n", ""),
    (
      "announce 2001:db8::/32 7",
      "withdraw 2001:db8::/32\n",
      "refused 2001:db8::/32 wrong-first-network\n",
    ),
  )

  with_server(Config().with_entry("1", just_ten), () => {
    expect join("1") == "" and join("2") == ""
    expect send("1", "announce 10.0.0.0/8 1\nannounce 2001:db8::/32 1\n") == ""
    _ = join("3")
    updates = fill_first_members_socket()
    listing = updates.replace("announce", "route") + "end\n"
    var heard = if is_held_up_in_a_table {
      receive("1") + send_and_read_once("1", "table\n")
    } else {
      ""
    }

    lines = earlier.map(request => "{request.line}\n").join("")
    heard.add(send_and_read_once("1", "{lines}{change}\n"))
    expect receive("3") == update

    // The member then gets all of its updates, and each reply in its turn.
    heard.add(receive("1"))
    replies = earlier.map(request => if request is :listing { listing } else { request.reply })
    expect heard
      == updates + (if is_held_up_in_a_table { listing } else { "" }) + replies.join("") + reply
  })
}

// Member 1 announces a block, and then sends and reads nothing. A second later, member 2 announces
// more than fits in member 1's socket. Returns the whole seconds for which member 1's route lasts.
fn seconds_that_a_stalled_members_route_lasts() -> Int {
  expect join("1") == "" and join("2") == ""
  since = checkpoint()
  expect send("1", "announce ::/0 1\n") == ""
  expect send("2", bulky_routes(50)) == "announce ::/0 1\n"
  expect becomes_true(100s, () => send("2", "sync\n").contains("withdraw ::/0\n"))
  (checkpoint().at - since.at) / 1000
}

test "a silent member whose socket is full loses its routes after the hold time" {
  with_server(Config().with_field(`"hold_seconds": 3`), () => {
    expect seconds_that_a_stalled_members_route_lasts() == 3
  })
}

test "a member that reads nothing loses its routes after a minute, even with a longer hold time" {
  with_server(() => { expect seconds_that_a_stalled_members_route_lasts() == 61 })
}

// Has member 1 join and announce a block, with 25 times what fits in its socket still to be sent.
fn join_far_behind() {
  expect join("2") == ""
  expect send("2", bulky_routes(500) + "sync\n") == "synced\n"
  _ = send_and_read_once("1", hello("1") + "announce ::/0 1\n")
  expect receive("2") == "announce ::/0 1\n"
}

// Both members speak 16 times, and member 2 mustn't lose member 1's route.
fn expect_route_to_last(interval: Duration) {
  for _ in 0..16 {
    wait(interval)
    expect not send_and_read_once("1", "sync\n").contains("synced")
    expect send("2", "sync\n") == "synced\n"
  }
}

test "input restarts the hold time even when there's no room to read it" {
  with_server(Config().with_field(`"hold_seconds": 2`), () => {
    join_far_behind()
    _ = send_and_read_once("1", "sync\n".repeat(11_000))
    expect_route_to_last(interval: 500ms)
  })
}

test "a member that keeps reading may be behind for more than a minute" {
  with_server(() => {
    join_far_behind()
    expect_route_to_last(interval: 5s)
  })
}
