// These tests run the real main on a simulated network and clock. scenes.tests has their helpers.
import tasks
import server/scenarios {
  becomes_true, checkpoint, close, reload_config, remove_file, send_sigterm, start, wait,
  write_bytes, write_bytes_until,
}
import ./scenes {
  Config, Files, announcement, anything, b, bulky_routes, c, everyone, expect_no_news,
  fill_first_members_socket, hang_up, hello, join, join_everyone, just_c, just_ten, many_blocks,
  receive, reload_with, replay, seconds_in, send, send_accepted, send_and_read_once, send_last,
  sync_everyone, token, tokens_file, with_everyone_joined, with_files, with_server,
}

with scenarios

test "a token says which member is calling" {
  settings: List<Str> = each(tokens_file, [Config().tokens_variable()])
  with_files(Config().files(), settings, () => {
    expect send("2", hello("2") + "sync\r\n") == "welcome 2 hold 90\nsynced\n"
    expect send_last("stranger", hello("9") + "sync\n") == "bye bad-token\n"
    expect send_last("stranger", "sync\n") == "bye bad-line\n"
  })
}

test "a connection has ten seconds to say hello, however it spreads its bytes out" {
  piece = each("", "h")
  with_server(() => {
    for _ in 0..3 {
      expect write_bytes_until("stranger", piece, 3s, _ => false).bytes().is_empty()
    }

    expect write_bytes("stranger", piece, 2s).bytes().utf8_lossy() == "bye silent\n"

    expect write_bytes("1", "hello", 9s).bytes().is_empty()
    expect send("1", " the-token-of-member-1\n") == "welcome 1 hold 90\n"
    wait(20s)
    expect send("1", "sync\n") == "synced\n"
  })
}

test "a member has one session at a time" {
  with_server(() => {
    replies = simulate(only: [], () => tasks.map_index(3, i => send("try-{i}", hello("1"))))
    expect replies.count(reply => reply == "welcome 1 hold 90\n") == 1
    expect replies.count(reply => reply == "bye already-connected\n") == 2
  })
}

test "a second session that's refused leaves the first one's routes alone" {
  with_server(() => {
    expect join("1") == "" and join("2") == ""
    _ = send("1", "announce 10.0.0.0/8 1\n")
    expect send_last("again", hello("1") + "withdraw 10.0.0.0/8\n") == "bye already-connected\n"
    expect send("2", "table\n") == "announce 10.0.0.0/8 1\nroute 10.0.0.0/8 1\nend\n"
    expect send("1", "sync\n") == "synced\n"
  })
}

test "a member may join five times in a row, and then once every ten seconds" {
  visit = hello("1") + "dance\n"
  admitted = "welcome 1 hold 90\nbye bad-line\n"
  with_server(() => {
    for _ in 0..5 { expect send_last("1", visit) == admitted }
    expect send_last("1", visit) == "bye try-later\n"
    expect join("2") == ""
    for _ in 0..3 {
      wait(9s)
      expect send_last("1", visit) == "bye try-later\n"
      wait(1s)
      expect send_last("1", visit) == admitted
    }
  })
}

test "second sessions that are refused don't use up a member's joins" {
  with_server(() => {
    expect join("1") == ""
    for _ in 0..10 {
      expect send_last("again", hello("1")) == "bye already-connected\n"
    }

    close("1")
    expect join("1") == ""
  })
}

test "a bad line ends the session, and the member may come back" {
  with_server(() => {
    expect join("1") == ""
    expect send_last("1", "dance\nsync\n") == "bye bad-line\n"
    expect join("1") == ""
    expect send_last("1", "x".repeat(5000) + "\n") == "bye line-too-long\n"
  })
}

test "a line that's too long doesn't cost the replies to those before it" {
  // After a burst of input, the server reads enough at once to get the last three lines together.
  burst = "withdraw 10.0.0.0/8\n".repeat(2000)
  with_server(Config().with_entry("1", just_ten), () => {
    expect join("1") == ""
    expect send_last("1", burst + "announce 11.0.0.0/8 1\nsync\n" + "x".repeat(5000) + "\n")
      == "refused 11.0.0.0/8 block-not-allowed\nsynced\nbye line-too-long\n"
  })
}

// What member 1 may send, and the reply if it's alone at the exchange.
table Request | line: Str               | reply: Str {
  accepted    | "announce 10.0.0.0/8 1" | ""
  refused     | "announce 11.0.0.0/8 1" | "refused 11.0.0.0/8 block-not-allowed\n"
  withdrawal  | "withdraw ::/0"         | ""
  sync        | "sync"                  | "synced\n"
  listing     | "table"                 | "end\n"
  why         | "why 12.0.0.0/8"        | "end\n"
}

type BurstSize = Int where 0 <= it <= 2000

test "each line is answered once and in order, however the session then ends" (
  burst_size: BurstSize,
  requests: List<Request>,
) {
  (ending, reason) = each(
    ("dance\nsync\n", "bad-line"),
    ("x".repeat(5000) + "\nsync\n", "line-too-long"),
    ("sy", "silent"),
  )

  sent = List.filled(burst_size, Request.withdrawal) + requests
  with_server(Config().with_entry("1", just_ten), () => {
    expect join("1") == ""
    lines = sent.map(request => "{request.line}\n").join("") + ending
    expect write_bytes_until("1", lines, 100s, _ => false).bytes().utf8_lossy()
      == sent.map(request => request.reply).join("") + "bye {reason}\n"
  })
}

test "a session lasts while its member speaks within the hold time" {
  with_server(() => {
    expect join("1") == ""
    wait(80s)
    expect send("1", "sync\n") == "synced\n"
    wait(80s)
    expect receive("1") == ""
    wait(10s)
    expect send_last("1", "") == "bye silent\n"
  })
}

test "a shutdown says goodbye, and doesn't wait for an idle member" {
  with_server(() => {
    expect join("1") == ""
    since = checkpoint()
    send_sigterm()
    expect since.exit_codes() == [0]
    expect checkpoint().at - since.at < 1000
    expect receive("1") == "bye shutting-down\n"
  })
}

test "a route reaches the other members, even one that joins later, until it's withdrawn" {
  with_server(() => {
    expect join("1") == "" and join("2") == ""
    expect send("1", "announce 10.0.0.0/8 1 7 label:near not:9\nsync\n") == "synced\n"
    expect receive("2") == "announce 10.0.0.0/8 1 7 label:near\n"
    expect join("3") == "announce 10.0.0.0/8 1 7 label:near\n"

    expect send("2", "withdraw 10.0.0.0/8\n") == ""
    expect send("1", "announce 10.0.0.0/8 1 7 label:near\n") == ""
    expect receive("3") == ""

    expect send("1", "withdraw 10.0.0.0/8\n") == ""
    expect receive("2") == "withdraw 10.0.0.0/8\n" and receive("3") == "withdraw 10.0.0.0/8\n"
  })
}

test "a member that can't have the best route is sent the second best" {
  best = each("1 3", "1 not:3", "1 only:2")
  with_server(() => {
    expect join("1") == "" and join("2") == "" and join("3") == ""
    _ = send("1", "announce 2001:db8::/32 {best}\n")
    expect receive("3") == ""
    _ = send("2", "announce 2001:db8::/32 2 7 8\n")
    expect receive("3") == "announce 2001:db8::/32 2 7 8\n"
  })
}

test "each member is served by its own policy" {
  policy = `[{"label": "backup", "then": {"prefer": 50}}]`
  with_server(Config().with_policy("3", policy), () => {
    expect join("1") == "" and join("2") == ""
    _ = send("1", "announce 10.0.0.0/8 1 label:backup\n")
    expect send("2", "announce 10.0.0.0/8 2 7\n") == "announce 10.0.0.0/8 1 label:backup\n"
    expect join("3") == "announce 10.0.0.0/8 2 7\n"
  })
}

test "a member can't announce in another's name, and loses the route that it tried to replace" {
  with_server(() => {
    expect join("1") == "" and join("3") == ""
    _ = send("1", "announce 10.0.0.0/8 1\n")
    expect receive("3") == "announce 10.0.0.0/8 1\n"
    expect send("1", "announce 10.0.0.0/8 2 1\n") == "refused 10.0.0.0/8 wrong-first-network\n"
    expect receive("3") == "withdraw 10.0.0.0/8\n"
  })
}

test "a member announces only inside the blocks that it's allowed" {
  with_server(Config().with_entry("1", just_ten), () => {
    expect join("1") == ""
    expect send("1", "announce 10.0.0.0/7 1\nannounce 10.1.0.0/16 1\nannounce 11.0.0.0/8 1\n")
      == "refused 10.0.0.0/7 block-not-allowed\nrefused 11.0.0.0/8 block-not-allowed\n"
    expect join("2") == "announce 10.1.0.0/16 1\n"
  })
}

test "a member's routes go with its session, however that ends" {
  ending = each("close", "bad line", "silence")
  with_server(() => {
    expect join("1") == ""
    _ = send("1", "announce 10.0.0.0/8 1\n")
    wait(60s)
    expect join("2") == "announce 10.0.0.0/8 1\n"
    match ending {
      "close" => close("1")
      "bad line" => _ = send("1", "announce 10.0.0.0/8 1 nto:2\n")
      else => wait(31s)
    }

    expect receive("2") == "withdraw 10.0.0.0/8\n"
  })
}

test "a member's table is listed after the updates that lead to it" {
  with_server(() => {
    expect join("1") == ""
    expect send("1", "announce 10.0.0.0/8 1 label:a\nannounce ::/0 1 not:2\ntable\n") == "end\n"
    expect send("2", hello("2") + "table\n").lines()
      == ["welcome 2 hold 90", "announce 10.0.0.0/8 1 label:a", "route 10.0.0.0/8 1 label:a", "end"]
  })
}

test "a withheld route doesn't show in the order of a member's lines" {
  secret = each("", "announce 10.2.0.0/16 1 not:3\n", "announce 10.2.0.0/16 1 only:2\n")
  is_early = each(true, false)
  with_server(() => {
    expect join("1") == "" and join("2") == ""
    if is_early { expect join("3") == "" }
    _ = send("1", secret)
    _ = send("2", "announce 10.1.0.0/16 2\nannounce 10.2.0.0/16 2\n")
    expect (if is_early { receive("3") } else { join("3") })
      == "announce 10.1.0.0/16 2\nannounce 10.2.0.0/16 2\n"
    expect send("3", "table\n") == "route 10.1.0.0/16 2\nroute 10.2.0.0/16 2\nend\n"
  })
}

// Updates go out in batches, with replies in between, so a reply's place shows what filled a batch.
test "withheld routes don't show in where a reply comes among a member's updates" {
  secret_count = each(0, 600)
  with_server(Config().with_entry("3", just_ten), () => {
    expect join("1") == "" and join("2") == ""
    secrets = List.filled_by(secret_count, i => "announce 10.0.{i / 256}.{i % 256} 1 only:9\n")
    _ = send("1", secrets.join(""))
    _ = send("2", "announce 10.1.0.0/16 2\n")
    expect send("3", hello("3") + "announce 11.0.0.0/8 3\n")
      == "welcome 3 hold 90\nannounce 10.1.0.0/16 2\nrefused 11.0.0.0/8 block-not-allowed\n"
  })
}

test "members that change their routes at once each replay to the right table" {
  scripts = [
    "announce 10.0.0.0/8 1\nannounce ::/0 1\nwithdraw ::/0\nannounce 10.0.0.0/8 1 not:3\n",
    "announce ::/0 2 3\nannounce 10.0.0.0/8 2 7 8\nannounce 10.0.0.0/8 2 7\n",
    "announce 10.0.0.0/8 3\nannounce ::/0 3 7 8\nwithdraw 10.0.0.0/8\n",
  ]

  with_server(() => {
    expect join("1") == "" and join("2") == "" and join("3") == ""
    heard = simulate(only: [], () => tasks.map_index(3, i => send("{i + 1}", scripts[i])))
    expect replay(heard[0] + send("1", "table\n")) == ["10.0.0.0/8 2 7", "::/0 2 3"]
    expect replay(heard[1] + send("2", "table\n")) == ["10.0.0.0/8 1", "::/0 3 7 8"]
    expect replay(heard[2] + send("3", "table\n")) == ["10.0.0.0/8 2 7"]
  })
}

test "clearing a member's last session away doesn't take its new routes" {
  with_server(() => {
    expect join("1") == "" and join("2") == ""
    _ = send("1", "announce 10.0.0.0/8 1\nannounce ::/0 1\n")
    again = hello("1") + "announce ::/0 1 7\n"
    (_, reply) =
      simulate(only: [], () => tasks.all(() => send("1", "quit\n"), () => send("new", again)))

    // The new hello may come before the old session has ended.
    if reply != "welcome 1 hold 90\n" {
      expect reply == "bye already-connected\n"
      expect send("newer", again) == "welcome 1 hold 90\n"
    }

    expect replay(send("2", "table\n")) == ["::/0 1 7"]
  })
}

test "a member that stops reading holds nobody up, and catches up when it reads again" {
  blocks = many_blocks(1200)
  long_path = "1" + " 4000000000".repeat(20)
  with_server(() => {
    expect join("1") == "" and join("3") == ""
    expect send("1", blocks.map(block => "announce {block} {long_path}\n").join("")) == ""
    expect send("1", blocks[1..].map(block => "withdraw {block}\n").join("") + "sync\n")
      == "synced\n"
    expect join("2") == "announce 10.0.0.0/24 {long_path}\n"
    expect replay(send("3", "table\n")) == ["10.0.0.0/24 {long_path}"]
  })
}

test "a member that's behind on its updates can still withhold its route" {
  with_server(() => {
    expect join("1") == "" and join("2") == ""
    expect send("1", "announce ::/0 1\n") == ""
    _ = fill_first_members_socket()
    _ = send_and_read_once("1", "sync\nannounce ::/0 1 not:3\n")
    wait(30s)
    expect join("3") == ""
  })
}

type FewRequests = List<Request> where it.size <= 4

test "a change takes effect at once, whatever its member is still to be sent" (
  earlier: FewRequests,
  is_held_up_in_a_table: Bool,
) {
  (change, update, reply) = each(
    ("withdraw 2001:db8::/32", "withdraw 2001:db8::/32\n", ""),
    ("announce 2001:db8::/32 1 only:2", "withdraw 2001:db8::/32\n", ""),
    ("announce 2001:db8::/32 1 7", "announce 2001:db8::/32 1 7\n", ""),
    (
      "announce 2001:db8::/32 7",
      "withdraw 2001:db8::/32\n",
      "refused 2001:db8::/32 wrong-first-network\n",
    ),
  )

  with_server(Config().with_entry("1", just_ten), () => {
    expect join("1") == "" and join("2") == ""
    expect send("1", "announce 10.0.0.0/8 1\nannounce 2001:db8::/32 1\n") == ""
    _ = join("3")
    updates = fill_first_members_socket()
    listing = updates.replace("announce", "route") + "end\n"
    var heard = if is_held_up_in_a_table {
      receive("1") + send_and_read_once("1", "table\n")
    } else {
      ""
    }

    lines = earlier.map(request => "{request.line}\n").join("")
    heard.add(send_and_read_once("1", "{lines}{change}\n"))
    expect receive("3") == update

    // The member then gets all of its updates, and each reply in its turn.
    heard.add(receive("1"))
    replies = earlier.map(request => if request is :listing { listing } else { request.reply })
    expect heard
      == updates + (if is_held_up_in_a_table { listing } else { "" }) + replies.join("") + reply
  })
}

// Member 1 announces a block, and then sends and reads nothing. A second later, member 2 announces
// more than fits in member 1's socket. Returns the whole seconds for which member 1's route lasts.
fn seconds_that_a_stalled_members_route_lasts() -> Int {
  expect join("1") == "" and join("2") == ""
  since = checkpoint()
  expect send("1", "announce ::/0 1\n") == ""
  expect send("2", bulky_routes(50)) == "announce ::/0 1\n"
  expect becomes_true(100s, () => send("2", "sync\n").contains("withdraw ::/0\n"))
  (checkpoint().at - since.at) / 1000
}

test "a silent member whose socket is full loses its routes after the hold time" {
  with_server(Config().with_field(`"hold_seconds": 3`), () => {
    expect seconds_that_a_stalled_members_route_lasts() == 3
  })
}

test "a member that reads nothing loses its routes after a minute, even with a longer hold time" {
  with_server(() => { expect seconds_that_a_stalled_members_route_lasts() == 61 })
}

// Has member 1 join and announce a block, with 25 times what fits in its socket still to be sent.
fn join_far_behind() {
  expect join("2") == ""
  expect send("2", bulky_routes(500) + "sync\n") == "synced\n"
  _ = send_and_read_once("1", hello("1") + "announce ::/0 1\n")
  expect receive("2") == "announce ::/0 1\n"
}

// Both members speak 16 times, and member 2 mustn't lose member 1's route.
fn expect_route_to_last(interval: Duration) {
  for _ in 0..16 {
    wait(interval)
    expect not send_and_read_once("1", "sync\n").contains("synced")
    expect send("2", "sync\n") == "synced\n"
  }
}

test "input restarts the hold time even when there's no room to read it" {
  with_server(Config().with_field(`"hold_seconds": 2`), () => {
    join_far_behind()
    _ = send_and_read_once("1", "sync\n".repeat(11_000))
    expect_route_to_last(interval: 500ms)
  })
}

test "a member that keeps reading may be behind for more than a minute" {
  with_server(() => {
    join_far_behind()
    expect_route_to_last(interval: 5s)
  })
}

test "being sent updates doesn't keep a silent member's session alive" {
  with_server(Config().with_field(`"hold_seconds": 5`), () => {
    expect join("1") == "" and join("2") == ""
    for hop in 10..14 {
      expect send("2", "announce ::/0 2 {hop}\n") == ""
      expect receive("1") == "announce ::/0 2 {hop}\n"
    }

    expect send_last("1", "") == "bye silent\n"
  })
}

test "a line may arrive in pieces, each within the hold time, and may have 4096 bytes" {
  ending = each("\n", " ")
  with_server(Config().with_field(`"hold_seconds": 2`), () => {
    expect join("1") == ""
    for piece in ["sy", "nc", " ".repeat(4092), "\r"] { expect send("1", piece) == "" }
    expect send("1", "\n") == "synced\n"
    expect send_last("1", "sync" + " ".repeat(4093) + ending) == "bye line-too-long\n"
  })
}

test "a flapping route gives way to the second best, and returns by itself once it has settled" {
  with_server(Config().with_field(`"damping": {"half_life_seconds": 30}`), () => {
    expect join("1") == "" and join("2") == ""
    _ = send("2", "announce 10.0.0.0/8 2 7\n")
    flap = "withdraw 10.0.0.0/8\nannounce 10.0.0.0/8 1\n"
    expect send("1", flap.repeat(4)).ends_with("suppressed 10.0.0.0/8 60\n")
    expect join("3") == "announce 10.0.0.0/8 2 7\n"
    wait(58s)
    expect receive("3") == ""
    wait(1s)
    expect receive("3") == "announce 10.0.0.0/8 1\n"
  })
}

test "more than a batch of suppressed routes return together, and go with their session" {
  blocks = many_blocks(1100)
  announcements = blocks.map(block => "announce {block} 1\n").join("")
  withdrawals = blocks.map(block => "withdraw {block}\n").join("")
  with_server(Config().with_field(`"damping": {"half_life_seconds": 5}`), () => {
    expect join("1") == ""
    since = checkpoint()
    _ = send("1", (announcements + withdrawals).repeat(3) + announcements)
    expect join("2") == ""
    expect write_bytes("2", "", 20s).bytes().utf8_lossy() == announcements
    expect 10_000 <= checkpoint().at - since.at <= 11_200
    close("1")
    expect receive("2").lines().sorted() == withdrawals.lines().sorted()
  })
}

test "a small member's route doesn't wait for a large member's to be withdrawn" {
  (first, second) = each(("1", "2"), ("2", "1"))
  with_server(() => {
    expect join("1") == "" and join("2") == ""
    _ = send("1", many_blocks(1600).map(block => "announce {block} 1\n").join(""))
    _ = send("2", "announce ::/0 2\n")
    _ = join("3")
    _ = tasks.all(() => close(first), () => close(second))
    expect receive("3").lines().find("withdraw ::/0") is some(at) and at <= 1000
  })
}

test "a session that keeps dropping is flapping too" {
  with_server(() => {
    for _ in 0..3 {
      expect join("1") == "" and send("1", "announce 10.0.0.0/8 1\n") == ""
      close("1")
    }

    expect join("1") == ""
    expect send("1", "announce 10.0.0.0/8 1\n").starts_with("suppressed 10.0.0.0/8 179")
    expect join("2") == ""
  })
}

test "a route that's switched off and on by its tags is suppressed the third time" {
  hidden = each("1 only:1", "1 not:3")
  with_everyone_joined(() => {
    _ = send("2", announcement("2 8 9"))
    expect receive("1") == announcement("2 8 9") and receive("3") == announcement("2 8 9")
    for flap in 1..=3 {
      expect send("1", announcement("1") + "sync\n") == "synced\n"
      expect receive("3") == announcement("1")
      reply = send("1", announcement(hidden) + "sync\n").trim_suffix("synced\n")
      expect if flap < 3 { reply == "" } else { seconds_in(reply) is 1798..=1800 }
      expect receive("3") == announcement("2 8 9")
    }

    expect seconds_in(send("1", announcement("1"))) is 1798..=1800
    expect send("3", "table\n") == "route 192.0.2.0/24 2 8 9\nend\n"
  })
}

test "narrowing in steps is one flap, and a network that isn't a member counts too" {
  steps = ["1", "1 not:2", "1 not:2 not:3", "1 not:2 not:3 not:70", "1 only:4"]
  with_everyone_joined(() => {
    lines = steps.map(step => announcement(step)).join("")
    expect send("1", lines + "withdraw 192.0.2.0/24\n" + announcement("1")) == ""
    for member in ["2", "3", "4"] { expect replay(send(member, "table\n")) == ["192.0.2.0/24 1"] }
    expect seconds_in(send("1", announcement("1 not:70"))) is 1798..=1800
    for member in ["2", "3", "4"] { expect receive(member) == "withdraw 192.0.2.0/24\n" }
  })
}

test "each change that both narrows and widens is a flap" {
  with_everyone_joined(() => {
    expect send("1", [2, 3, 2].map(asn => announcement("1 only:{asn}")).join("")) == ""
    expect seconds_in(send("1", announcement("1 only:3"))) is 1798..=1800
  })
}

test "changes that let in the same networks are free, and are all passed on" {
  with_everyone_joined(() => {
    for _ in 0..50 {
      expect send("1", announcement("1 8 only:3 only:4 not:4") + "sync\n") == "synced\n"
      expect receive("3") == announcement("1 8")
      expect send("1", announcement("1 9 label:backup only:3 only:1") + "sync\n") == "synced\n"
      expect receive("3") == announcement("1 9 label:backup")
    }
  })
}

// Expects the server not to start, and to log `reason` but no token.
fn expect_bad_setup(files: Files, settings: [Str], reason: Str) {
  with_files(files, settings, autostart: false, () => {
    since = checkpoint()
    _ = start([])
    expect since.exit_codes() == [2]
    expect since.was_logged(reason) and not since.was_logged("the-token")
  })
}

test "the server doesn't start with a bad config" {
  (files, reason) = each(
    (Config(everyone + ["2"]).files(), "member 2 is listed twice"),
    (Config(everyone[1..]).files(), "isn't a member's number"),
    (Config(everyone + ["0"]).files(), "asn"),
    (Config().with_entry("1", `"policy": []`).files(), "may_announce"),
    (Files { config: `{"membres": []}`, tokens: "" }, "membres"),
    (Config().with_field(`"damping": {"reuse_at": 2000}`).files(), "reuse_at < suppress_above"),
    (Config().with_field(`"damping": {"suppress_above": 999}`).files(), "at least 1000"),
  )

  expect_bad_setup(files, [Config().tokens_variable()], reason)
}

test "a tokens file takes the place of TOKENS" {
  ignored = each("TOKENS=1:the-token-of-member-1", "TOKENS=nonsense")
  files = Files { ..Config().files(), tokens: "# Just one.\n2 0 the-token-of-member-2\n" }
  with_files(files, tokens_file + [ignored], () => {
    expect send_last("1", hello("1")) == "bye bad-token\n"
    expect join("2") == ""
  })
}

test "the server doesn't start with a bad tokens file, and doesn't show its tokens" {
  (tokens, reason) = each(
    ("", "empty"),
    ("1 the-token-of-member-1\n", "line 1"),
    ("1 0 the-token-of-member-1\n2 0 the-token-of-member-1\n", "line 2"),
    ("9 0 the-token-of-member-9\n", "isn't a member's number"),
    ("01 0 the-token-of-member-1\n", "isn't a member's number"),
    ("the-token-of-member-1 0 1\n", "isn't a member's number"),
  )

  expect_bad_setup(Files { ..Config().files(), tokens }, tokens_file, reason)
}

test "a member that a reload adds can sign in, and nobody else is sent anything" {
  with_everyone_joined(() => {
    send_accepted("1", "announce {b} 1\nannounce {c} 1 not:6\n")
    config = Config(everyone + ["6"])
    scenarios.write_file("config.json", config.files().config)
    scenarios.write_file("tokens", config.files().tokens)
    wait(10s)
    expect send_last("6", hello("6")) == "bye bad-token\n"
    reload_with(config)
    expect send("6", hello("6")) == "welcome 6 hold 90\nannounce {b} 1\n"
    expect_no_news()
    reload_with(config)
    expect_no_news()
    expect send("6", "sync\n") == "synced\n"
  })
}

test "a member whose policy changes is sent just the differences, without asking" {
  with_everyone_joined(() => {
    send_accepted("1", "announce {b} 1\nannounce {c} 1\n")
    send_accepted("2", "announce {b} 2 8\nannounce 203.0.113.0/24 2\n")
    for _ in 0..10 {
      reload_with(Config().with_policy("3", `[{"from": [1], "then": "reject"}]`))
      expect receive("3") == "announce {b} 2 8\nwithdraw {c}\n"
      reload_with(Config())
      expect receive("3") == "announce {b} 1\nannounce {c} 1\n"
      expect_no_news()
    }
  })
}

test "a route that's no longer allowed is dropped, and returns only when it's announced again" {
  with_everyone_joined(() => {
    send_accepted("1", "announce {b} 1\nannounce {c} 1\n")
    send_accepted("2", "announce {b} 2 8\n")
    for _ in 0..5 {
      reload_with(Config().with_entry("1", just_c))
      expect receive("1") == "refused {b} block-not-allowed\n"
      expect receive("3") == "announce {b} 2 8\n"
      _ = sync_everyone()
      reload_with(Config())
      expect receive("1") == "refresh\n"
      expect_no_news()
      expect send("1", "announce {b} 1\n") == ""
      expect sync_everyone()
        == everyone.map(member => if member == "1" { "" } else { announcement("1") })
    }
  })
}

test "a penalty outlasts a drop and a removal, and only the removal is a flap" {
  with_everyone_joined(() => {
    flaps = "announce {b} 1\nwithdraw {b}\n".repeat(3)
    expect seconds_in(send("1", flaps + "announce {b} 1\n")) == 1800
    reload_with(Config().with_entry("1", just_c))
    expect receive("1") == "refused {b} block-not-allowed\n"
    reload_with(Config())
    expect receive("1") == "refresh\n"
    expect seconds_in(send("1", "announce {b} 1\n")) is 1797..=1800
    reload_with(Config(everyone[1..]))
    expect send_last("1", "") == "bye removed\n"
    reload_with(Config())
    expect join("1") == ""
    expect seconds_in(send("1", "announce {b} 1\n")) is 2169..=2174
  })
}

test "a removal or a new token ends a session, and its routes are gone by `reloaded`" {
  with_everyone_joined(() => {
    send_accepted("1", "announce {b} 1\n")
    send_accepted("2", "announce {b} 2 8\n")
    send_accepted("4", "announce {b} 4 8 9\n")
    reload_with(Config(everyone[1..]).with_token("2", "another-token-for-member-2"))
    expect send("3", "table\n").ends_with("\nroute {b} 4 8 9\nend\n")
    expect send_last("1", "") == "bye removed\n" and send_last("2", "") == "bye bad-token\n"
    for member in ["1", "2"] { expect send_last(member, hello(member)) == "bye bad-token\n" }
    expect send("2", "hello another-token-for-member-2\n")
      == "welcome 2 hold 90\nannounce {b} 4 8 9\n"
  })
}

test "with TOKENS, a removed member's token signs nobody in until it's put back" {
  with_files(Config().files(), [Config().tokens_variable()], () => {
    join_everyone()
    send_accepted("1", "announce {b} 1\n")
    reload_with(Config(everyone[1..]))
    expect send("3", "table\n") == "withdraw {b}\nend\n"
    expect send_last("1", "") == "bye removed\n"
    expect send_last("1", hello("1")) == "bye bad-token\n"
    reload_with(Config())
    expect join("1") == ""
  })
}

test "a lower quota refuses only new blocks, and a new hold time is for new sessions" {
  with_everyone_joined(() => {
    send_accepted("1", [1, 2, 3].map(n => "announce 10.{n}.0.0/16 1\n").join(""))
    config = Config().with_field(`"hold_seconds": 2`)
    reload_with(config.with_entry("1", "{anything}, \"max_blocks\": 2"))
    wait(4s)
    expect_no_news()
    expect send("1", "announce 10.1.0.0/16 1 7\nannounce {b} 1\n")
      == "refused {b} too-many-blocks\n"
    reload_with(config.with_entry("1", "{anything}, \"max_blocks\": 4"))
    expect receive("1") == "refresh\n" and send("1", "announce {b} 1\n") == ""
    expect receive("3") == "announce 10.1.0.0/16 1 7\nannounce {b} 1\n"
    close("4")
    expect send("4", hello("4")).starts_with("welcome 4 hold 2\n")
  })
}

test "a reload that fails changes nothing, and shows no token" {
  config = Config().with_policy("3", `[{"then": "reject"}]`)
  Files { config: good_config, tokens: good_tokens } = config.files()
  damped = config.with_field(`"damping": {"half_life_seconds": 60}`)
  faults: List<(Text, Text?, Str)> = [
    (good_config.first_bytes(good_config.size / 2), good_tokens, "ends too soon"),
    (
      Config { ..config, entries: config.entries + [config.entries[1]] }.files().config,
      good_tokens,
      "member 2 is listed twice",
    ),
    (good_config, none, "can't be read"),
    (good_config, good_tokens + "9 0 the-token-of-member-9\n", "isn't a member's number"),
    (good_config, good_tokens + "the-token-of-member-9 0 9\n", "isn't a member's number"),
    (good_config, good_tokens + "4 the-token-of-member-9\n", "line 6"),
    (good_tokens, good_tokens, "must be JSON"),
    (damped.files().config, good_tokens, "damping"),
  ]

  with_everyone_joined(() => {
    send_accepted("1", "announce {b} 1\n")
    since = checkpoint()
    for (config_text, tokens, reason) in faults {
      if tokens is some(text) {
        scenarios.write_file("tokens", text)
      } else {
        remove_file("tokens")
      }

      printed = hang_up([("config.json", config_text)])
      expect printed.starts_with("reload failed: ") and printed.contains(reason)
      expect printed.count("\n") == 1
      expect_no_news()
      expect send("3", "table\n") == "route {b} 1\nend\n"
    }

    expect not since.output().contains("the-token") and not since.was_logged("the-token")
    reload_with(config)
    expect receive("3") == "withdraw {b}\n"
  })
}

test "a member that's behind is sent the differences, and a reload doesn't wait for it" {
  is_held_up_in_a_table = each(false, true)
  with_everyone_joined(() => {
    expect send("3", "announce {b} 3\n") == ""
    _ = fill_first_members_socket()
    var heard = if is_held_up_in_a_table {
      receive("1") + send_and_read_once("1", "table\n")
    } else {
      ""
    }

    for rejected in [2, 3, 2] {
      reload_with(Config().with_policy("1", "[\{\"from\": [{rejected}], \"then\": \"reject\"}]"))
    }

    heard.add(receive("1"))
    updates = heard.lines().filter(line => not line.starts_with("route") and line != "end")
    expect replay(updates.join("\n") + "\n" + send("1", "table\n")) == ["{b} 3"]
  })
}

test "a dismissed member's waiting lines have no effect, even on its next session" {
  with_everyone_joined(() => {
    expect send("1", "announce {b} 1\n") == ""
    _ = fill_first_members_socket()
    _ = send_and_read_once("1", "sync\n".repeat(10_001) + "announce 11.0.0.0/8 1\nwithdraw {c}\n")
    reload_with(Config().with_token("1", "another-token-for-member-1"))
    expect send("3", "table\n") == "announce {b} 1\nwithdraw {b}\nend\n"
    expect send("new", "hello another-token-for-member-1\nannounce {c} 1\n").starts_with("welcome")
    expect send_last("1", "withdraw {c}\n").ends_with("\nbye bad-token\n")
    expect send("3", "table\n") == "announce {c} 1\nroute {c} 1\nend\n"
    expect send("new", "sync\n") == "synced\n"
  })
}

test "a member that's behind gets a reload's notices in their turn among its replies" {
  with_everyone_joined(() => {
    expect send("1", "announce {b} 1\n") == ""
    updates = fill_first_members_socket()
    var heard = send_and_read_once("1", "sync\n")
    reload_with(Config().with_entry("1", just_c + `, "max_blocks": 2000000`))
    heard.add(send("1", "announce 11.0.0.0/8 1\n"))
    expect heard
      == updates
        + "synced\nrefused {b} block-not-allowed\nrefresh\nrefused 11.0.0.0/8 block-not-allowed\n"
  })
}

test "only a limit that lets in something new brings a refresh" {
  (fields, notice) = each(
    (`"may_announce": ["10.0.0.0/9", "10.128.0.0/9", "10.1.0.0/16"], "max_blocks": 5`, ""),
    (`"may_announce": ["10.0.0.0/9"], "max_blocks": 4`, ""),
    (`"may_announce": ["10.0.0.0/8"], "max_blocks": 4`, "refresh\n"),
    (`"may_announce": ["::/0"], "max_blocks": 6`, "refresh\n"),
    (`"may_announce": [], "max_blocks": 6`, "refresh\n"),
  )

  with_everyone_joined(() => {
    halves = `"may_announce": ["10.0.0.0/9", "10.128.0.0/9"], "max_blocks": 5`
    reload_with(Config().with_entry("1", halves))
    reload_with(Config().with_entry("1", fields))
    expect sync_everyone() == [notice, "", "", "", ""]
  })
}

test "a new policy isn't applied to routes that the same reload takes away" {
  blocks = many_blocks(1100)
  preferring_2 = `[{"from": [2], "then": {"prefer": 200}}]`
  config = each(Config().with_entry("2", just_c), Config(["1", "3", "4", "5"]))
  with_everyone_joined(() => {
    for member in ["1", "2"] {
      _ = send(member, blocks.map(block => "announce {block} {member}\n").join(""))
    }

    _ = sync_everyone()
    reload_with(config.with_policy("3", preferring_2))
    expect send("3", "sync\n") == "synced\n" and send("4", "sync\n") == "synced\n"
  })
}

test "a withheld route doesn't show in the order of a reload's refusals" {
  secret = each("", "announce {c} 1 not:2\n")
  nothing = `"may_announce": []`
  with_everyone_joined(() => {
    send_accepted("1", secret)
    send_accepted("2", "announce {c} 2\nannounce {b} 2\n")
    reload_with(Config().with_entry("1", nothing).with_entry("2", nothing))
    expect receive("2") == "refused {b} block-not-allowed\nrefused {c} block-not-allowed\n"
  })
}

test "members that act during reloads replay to the tables that the last files give" {
  restricted = Config(["1", "2", "3"])
    .with_entry("1", just_c)
    .with_policy("3", `[{"through": [8], "then": "reject"}]`)
  scripts = [
    "announce {b} 1\nannounce {c} 1 7\n",
    "announce {b} 2 8\nannounce {c} 2\nwithdraw {c}\n",
    "announce {b} 3 7 7\n",
    "announce {c} 4\n",
  ]

  with_everyone_joined(() => {
    since = checkpoint()
    (heard, _) = simulate(
      only: [],
      () => tasks.all(
        () => tasks.map_index(4, i => send("{i + 1}", scripts[i])),
        () => {
          for config in [Config().with_policy("3", `[{"then": "reject"}]`), restricted] {
            files = config.files()
            reload_config([("config.json", files.config), ("tokens", files.tokens)])
          }
        },
      ),
    )

    wait(1s)
    expect since.output().ends_with("reloaded\n")
    refusal = "refused {b} block-not-allowed\n"
    first = heard[0] + send("1", "table\n")
    expect first.count(refusal) == 1 and replay(first.replace(refusal, "")) == ["{b} 2 8"]
    expect replay(heard[1] + send("2", "table\n")) == ["{b} 3 7 7", "{c} 1 7"]
    expect replay(heard[2] + send("3", "table\n")) == ["{c} 1 7"]
    expect (heard[3] + receive("4")).ends_with("bye removed\n")
  })
}

// Has each of these routes to block B announced, by the first network in its path.
fn announce_all(routes: [Str]) {
  for route in routes { send_accepted(route.cut(' ').0, announcement(route)) }
}

fn suppress(route: Str) {
  flaps = "{announcement(route)}withdraw {b}\n".repeat(3)
  expect send(route.cut(' ').0, flaps + announcement(route)).ends_with("suppressed {b} 1800\n")
  _ = sync_everyone()
}

// What member 3 is sent when it asks about a block, apart from the `end`.
fn why(block: Str = b) -> List<Text> {
  reply = send("3", "why {block}\n")
  (reply.strip_suffix("end\n") else panic("the reply was {reply}")).lines().map(line => copy line)
}

test "why lists the chosen route and those that it beat, after the updates so far" {
  with_everyone_joined(() => {
    announce_all(["1 9", "2 8 9", "4 9"])
    expect why() == [
      "chosen {b} 1 9 prefer:100 rule:none",
      "beaten {b} 4 9 prefer:100 rule:none",
      "beaten {b} 2 8 9 prefer:100 rule:none",
    ]

    _ = send("1", "withdraw {b}\nsync\n")
    expect why() == [
      "announce {b} 4 9",
      "chosen {b} 4 9 prefer:100 rule:none",
      "beaten {b} 2 8 9 prefer:100 rule:none",
    ]
  })
}

test "why gives each route's preference, and the rule that decided" {
  policy = `
    [
      {"through": [7], "then": "reject"},
      {"label": "backup", "then": {"prefer": -5}},
      {"from": [1, 2], "then": {"prefer": 200}}
    ]
    `

  with_everyone_joined(Config().with_policy("3", policy), () => {
    announce_all(["1 9 label:paris label:backup", "2 8 9", "4 7 9", "5 9"])
    expect why() == [
      "chosen {b} 2 8 9 prefer:200 rule:3",
      "beaten {b} 5 9 prefer:100 rule:none",
      "beaten {b} 1 9 label:backup label:paris prefer:-5 rule:2",
      "rejected {b} 4 7 9 rule:1",
    ]
  })
}

test "why shows a suppressed route until it's withdrawn" {
  with_everyone_joined(() => {
    suppress("1")
    announce_all(["2 8"])
    expect why() is [chosen, damped]
      and chosen == "chosen {b} 2 8 prefer:100 rule:none"
      and seconds_in(damped, after: "damped {b} 1 seconds:") is 1795..=1800
    send_accepted("2", "withdraw {b}\n")
    expect why() is [damped] and seconds_in(damped, after: "damped {b} 1 seconds:") is 1795..=1800
    send_accepted("1", "withdraw {b}\n")
    expect why() == []
  })
}

test "why follows a new policy, and a route that it rejects is rejected even if it's suppressed" {
  with_everyone_joined(() => {
    suppress("1")
    announce_all(["4", "2 8"])
    policy = `[{"from": [5], "then": {"prefer": 1}}, {"then": "reject"}]`
    reload_with(Config().with_policy("3", policy))
    expect receive("3") == "withdraw {b}\n"
    expect why() == ["rejected {b} 1 rule:2", "rejected {b} 2 8 rule:2", "rejected {b} 4 rule:2"]
  })
}

test "why is about exactly one block, which is read as in a withdrawal" {
  with_everyone_joined(() => {
    send_accepted("1", "announce {b} 1\nannounce 2001:db8::/32 1\n")
    for block in ["192.0.2.0/25", "192.0.0.0/16", "192.0.2.1"] { expect why(block) == [] }
    expect why("2001:DB8:0::/32") == ["chosen 2001:db8::/32 1 prefer:100 rule:none"]
    for line in ["why", "why 192.0.2.1/24", "why {b} {b}"] {
      expect send_last("3", "{line}\n") == "bye bad-line\n"
      _ = join("3")
    }
  })
}

test "why shows no route that's withheld, has the asker in its path, or was refused" {
  is_suppressed = each(false, true)
  with_everyone_joined(() => {
    for route in ["1 not:3", "2 only:4", "3", "4 3"] {
      if is_suppressed { suppress(route) } else { announce_all([route]) }
    }

    _ = send("5", announcement("5") + announcement("6"))
    _ = sync_everyone()
    expect why() == []
    reload_with(Config().with_policy("3", `[{"then": "reject"}]`))
    expect why() == []
  })
}

test "a member that's behind is told why after all of its updates, by the routes as they then are" {
  with_everyone_joined(() => {
    announce_all(["4 8"])
    updates = fill_first_members_socket()
    var heard = send_and_read_once("1", "why {b}\n")
    _ = send("4", announcement("4 9"))
    heard.add(receive("1"))
    expect heard == updates + "announce {b} 4 9\nchosen {b} 4 9 prefer:100 rule:none\nend\n"
  })
}
