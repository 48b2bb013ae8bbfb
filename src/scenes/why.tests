// The replies to `why`, which member 3 asks.
import server/scenarios
import ./helpers {
  Config, announcement, b, fill_first_members_socket, join, receive, reload_with, seconds_in, send,
  send_accepted, send_and_read_once, send_last, sync_everyone, with_everyone_joined,
}

with scenarios

// Has each of these routes to block B announced, by the first network in its path.
fn announce_all(routes: [Str]) {
  for route in routes { send_accepted(route.cut(' ').0, announcement(route)) }
}

fn suppress(route: Str) {
  flaps = "{announcement(route)}withdraw {b}\n".repeat(3)
  expect send(route.cut(' ').0, flaps + announcement(route)).ends_with("suppressed {b} 1800\n")
  _ = sync_everyone()
}

// What member 3 is sent when it asks about a block, apart from the `end`.
fn why(block: Str = b) -> List<Text> {
  reply = send("3", "why {block}\n")
  (reply.strip_suffix("end\n") else panic("the reply was {reply}")).lines().map(line => copy line)
}

test "why lists the chosen route and those that it beat, after the updates so far" {
  with_everyone_joined(() => {
    announce_all(["1 9", "2 8 9", "4 9"])
    expect why() == [
      "chosen {b} 1 9 prefer:100 rule:none",
      "beaten {b} 4 9 prefer:100 rule:none",
      "beaten {b} 2 8 9 prefer:100 rule:none",
    ]

    _ = send("1", "withdraw {b}\nsync\n")
    expect why() == [
      "announce {b} 4 9",
      "chosen {b} 4 9 prefer:100 rule:none",
      "beaten {b} 2 8 9 prefer:100 rule:none",
    ]
  })
}

test "why gives each route's preference, and the rule that decided" {
  policy = `
    [
      {"through": [7], "then": "reject"},
      {"label": "backup", "then": {"prefer": -5}},
      {"from": [1, 2], "then": {"prefer": 200}}
    ]
    `

  with_everyone_joined(Config().with_policy("3", policy), () => {
    announce_all(["1 9 label:paris label:backup", "2 8 9", "4 7 9", "5 9"])
    expect why() == [
      "chosen {b} 2 8 9 prefer:200 rule:3",
      "beaten {b} 5 9 prefer:100 rule:none",
      "beaten {b} 1 9 label:backup label:paris prefer:-5 rule:2",
      "rejected {b} 4 7 9 rule:1",
    ]
  })
}

test "why shows a suppressed route until it's withdrawn" {
  with_everyone_joined(() => {
    suppress("1")
    announce_all(["2 8"])
    expect why() is [chosen, damped]
      and chosen == "chosen {b} 2 8 prefer:100 rule:none"
      and seconds_in(damped, after: "damped {b} 1 seconds:") is 1795..=1800
    send_accepted("2", "withdraw {b}\n")
    expect why() is [damped] and seconds_in(damped, after: "damped {b} 1 seconds:") is 1795..=1800
    send_accepted("1", "withdraw {b}\n")
    expect why() == []
  })
}

test "why follows a new policy, and a route that it rejects is rejected even if it's suppressed" {
  with_everyone_joined(() => {
    suppress("1")
    announce_all(["4", "2 8"])
    policy = `[{"from": [5], "then": {"prefer": 1}}, {"then": "reject"}]`
    reload_with(Config().with_policy("3", policy))
    expect receive("3") == "withdraw {b}\n"
    expect why() == ["rejected {b} 1 rule:2", "rejected {b} 2 8 rule:2", "rejected {b} 4 rule:2"]
  })
}

test "why is about exactly one block, which is read as in a withdrawal" {
  with_everyone_joined(() => {
    send_accepted("1", "announce {b} 1\nannounce 2001:db8::/32 1\n")
    for block in ["192.0.2.0/25", "192.0.0.0/16", "192.0.2.1"] { expect why(block) == [] }
    expect why("2001:DB8:0::/32") == ["chosen 2001:db8::/32 1 prefer:100 rule:none"]
    for line in ["why", "why 192.0.2.1/24", "why {b} {b}"] {
      expect send_last("3", "{line}\n") == "bye bad-line\n"
      _ = join("3")
    }
  })
}

test "why shows no route that's withheld, has the asker in its path, or was refused" {
  is_suppressed = each(false, true)
  with_everyone_joined(() => {
    for route in ["1 not:3", "2 only:4", "3", "4 3"] {
      if is_suppressed { suppress(route) } else { announce_all([route]) }
    }

    _ = send("5", announcement("5") + announcement("6"))
    _ = sync_everyone()
    expect why() == []
    reload_with(Config().with_policy("3", `[{"then": "reject"}]`))
    expect why() == []
  })
}

test "a member that's behind is told why after all of its updates, by the routes as they then are" {
  with_everyone_joined(() => {
    announce_all(["4 8"])
    updates = fill_first_members_socket()
    var heard = send_and_read_once("1", "why {b}\n")
    _ = send("4", announcement("4 9"))
    heard.add(receive("1"))
    expect heard == updates + "announce {b} 4 9\nchosen {b} 4 9 prefer:100 rule:none\nend\n"
  })
}
