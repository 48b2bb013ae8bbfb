// Which routes members are sent, and in what order.
import tasks
import server/scenarios { close, wait }
import ./helpers {
  Config, announcement, hello, join, just_ten, many_blocks, receive, replay, send, three_members,
  with_server,
}

with scenarios

test "a route reaches the other members, even one that joins later, until it's withdrawn" {
  with_server(() => {
    expect join("1") == "" and join("2") == ""
    expect send("1", "announce 10.0.0.0/8 1 7 label:near not:9\nsync\n") == "synced\n"
    expect receive("2") == "announce 10.0.0.0/8 1 7 label:near\n"
    expect join("3") == "announce 10.0.0.0/8 1 7 label:near\n"

    expect send("2", "withdraw 10.0.0.0/8\n") == ""
    expect send("1", "announce 10.0.0.0/8 1 7 label:near\n") == ""
    expect receive("3") == ""

    expect send("1", "withdraw 10.0.0.0/8\n") == ""
    expect receive("2") == "withdraw 10.0.0.0/8\n" and receive("3") == "withdraw 10.0.0.0/8\n"
  })
}

test "a member that can't have the best route is sent the second best" {
  best = each("1 3", "1 not:3", "1 only:2")
  with_server(() => {
    expect join("1") == "" and join("2") == "" and join("3") == ""
    _ = send("1", "announce 2001:db8::/32 {best}\n")
    expect receive("3") == ""
    _ = send("2", "announce 2001:db8::/32 2 7 8\n")
    expect receive("3") == "announce 2001:db8::/32 2 7 8\n"
  })
}

test "each member is served by its own policy" {
  policy = `[{"label": "backup", "then": {"prefer": 50}}]`
  with_server(Config().with_policy("3", policy), () => {
    expect join("1") == "" and join("2") == ""
    _ = send("1", "announce 10.0.0.0/8 1 label:backup\n")
    expect send("2", "announce 10.0.0.0/8 2 7\n") == "announce 10.0.0.0/8 1 label:backup\n"
    expect join("3") == "announce 10.0.0.0/8 2 7\n"
  })
}

test "a member can't announce in another's name, and loses the route that it tried to replace" {
  with_server(() => {
    expect join("1") == "" and join("3") == ""
    _ = send("1", "announce 10.0.0.0/8 1\n")
    expect receive("3") == "announce 10.0.0.0/8 1\n"
    expect send("1", "announce 10.0.0.0/8 2 1\n") == "refused 10.0.0.0/8 wrong-first-network\n"
    expect receive("3") == "withdraw 10.0.0.0/8\n"
  })
}

test "a member announces only inside the blocks that it's allowed" {
  with_server(Config().with_entry("1", just_ten), () => {
    expect join("1") == ""
    expect send("1", "announce 10.0.0.0/7 1\nannounce 10.1.0.0/16 1\nannounce 11.0.0.0/8 1\n")
      == "refused 10.0.0.0/7 block-not-allowed\nrefused 11.0.0.0/8 block-not-allowed\n"
    expect join("2") == "announce 10.1.0.0/16 1\n"
  })
}

test "a member's routes go with its session, however that ends" {
  ending = each("close", "bad line", "silence")
  with_server(() => {
    expect join("1") == ""
    _ = send("1", "announce 10.0.0.0/8 1\n")
    wait(60s)
    expect join("2") == "announce 10.0.0.0/8 1\n"
    match ending {
      "close" => close("1")
      "bad line" => _ = send("1", "announce 10.0.0.0/8 1 nto:2\n")
      else => wait(31s)
    }

    expect receive("2") == "withdraw 10.0.0.0/8\n"
  })
}

test "a member's table is listed after the updates that lead to it" {
  with_server(() => {
    expect join("1") == ""
    expect send("1", "announce 10.0.0.0/8 1 label:a\nannounce ::/0 1 not:2\ntable\n") == "end\n"
    expect send("2", hello("2") + "table\n").lines()
      == ["welcome 2 hold 90", "announce 10.0.0.0/8 1 label:a", "route 10.0.0.0/8 1 label:a", "end"]
  })
}

test "a withheld route doesn't show in the order of a member's lines" {
  secret = each("", "announce 10.2.0.0/16 1 not:3\n", "announce 10.2.0.0/16 1 only:2\n")
  is_early = each(true, false)
  with_server(() => {
    expect join("1") == "" and join("2") == ""
    if is_early { expect join("3") == "" }
    _ = send("1", secret)
    _ = send("2", "announce 10.1.0.0/16 2\nannounce 10.2.0.0/16 2\n")
    expect (if is_early { receive("3") } else { join("3") })
      == "announce 10.1.0.0/16 2\nannounce 10.2.0.0/16 2\n"
    expect send("3", "table\n") == "route 10.1.0.0/16 2\nroute 10.2.0.0/16 2\nend\n"
  })
}

// Updates go out in batches, with replies in between, so a reply's place shows what filled a batch.
test "withheld routes don't show in where a reply comes among a member's updates" {
  secret_count = each(0, 600)
  with_server(Config().with_entry("3", just_ten), () => {
    expect join("1") == "" and join("2") == ""
    secrets = List.filled_by(secret_count, i => "announce 10.0.{i / 256}.{i % 256} 1 only:9\n")
    _ = send("1", secrets.join(""))
    _ = send("2", "announce 10.1.0.0/16 2\n")
    expect send("3", hello("3") + "announce 11.0.0.0/8 3\n")
      == "welcome 3 hold 90\nannounce 10.1.0.0/16 2\nrefused 11.0.0.0/8 block-not-allowed\n"
  })
}

test "members that change their routes at once each replay to the right table" {
  scripts = [
    "announce 10.0.0.0/8 1\nannounce ::/0 1\nwithdraw ::/0\nannounce 10.0.0.0/8 1 not:3\n",
    "announce ::/0 2 3\nannounce 10.0.0.0/8 2 7 8\nannounce 10.0.0.0/8 2 7\n",
    "announce 10.0.0.0/8 3\nannounce ::/0 3 7 8\nwithdraw 10.0.0.0/8\n",
  ]

  with_server(() => {
    expect join("1") == "" and join("2") == "" and join("3") == ""
    heard = simulate(only: [], () => tasks.map_index(3, i => send("{i + 1}", scripts[i])))
    expect replay(heard[0] + send("1", "table\n")) == ["10.0.0.0/8 2 7", "::/0 2 3"]
    expect replay(heard[1] + send("2", "table\n")) == ["10.0.0.0/8 1", "::/0 3 7 8"]
    expect replay(heard[2] + send("3", "table\n")) == ["10.0.0.0/8 2 7"]
  })
}

test "clearing a member's last session away doesn't take its new routes" {
  with_server(() => {
    expect join("1") == "" and join("2") == ""
    _ = send("1", "announce 10.0.0.0/8 1\nannounce ::/0 1\n")
    again = hello("1") + "announce ::/0 1 7\n"
    (_, reply) =
      simulate(only: [], () => tasks.all(() => send("1", "quit\n"), () => send("new", again)))

    // The new hello may come before the old session has ended.
    if reply != "welcome 1 hold 90\n" {
      expect reply == "bye already-connected\n"
      expect send("newer", again) == "welcome 1 hold 90\n"
    }

    expect replay(send("2", "table\n")) == ["::/0 1 7"]
  })
}

test "a small member's route doesn't wait for a large member's to be withdrawn" {
  (first, second) = each(("1", "2"), ("2", "1"))
  with_server(() => {
    expect join("1") == "" and join("2") == ""
    _ = send("1", many_blocks(1600).map(block => "announce {block} 1\n").join(""))
    _ = send("2", "announce ::/0 2\n")
    _ = join("3")
    _ = tasks.all(() => close(first), () => close(second))
    expect receive("3").lines().find("withdraw ::/0") is some(at) and at <= 1000
  })
}

test "a departing member's routes go in address order" {
  blocks = ["2001:db8::/32", "10.1.0.0/16", "10.0.0.0/16", "10.0.0.0/8", "9.0.0.0/8"]
  with_server(three_members(), () => {
    expect join("1") == "" and join("2") == "" and join("3") == ""
    expect send("1", blocks.map(block => "announce {block} 1\n").join("") + "sync\n") == "synced\n"
    expect send("2", "announce 10.0.0.0/16 2 8\nsync\n").ends_with("synced\n")
    expect send("3", "sync\n").ends_with("synced\n")
    close("1")
    expect receive("3").lines() == [
      "withdraw 9.0.0.0/8",
      "withdraw 10.0.0.0/8",
      "announce 10.0.0.0/16 2 8",
      "withdraw 10.1.0.0/16",
      "withdraw 2001:db8::/32",
    ]

    expect send("3", "sync\n") == "synced\n"
  })
}

test "labels are sent sorted and once each, so their order is no change" {
  steps = [
    ("1 label:b label:a label:b", announcement("1 label:a label:b")),
    ("1 label:a label:b", ""),
    ("1 not:70 label:b label:a", ""),
    ("1 not:70", announcement("1")),
  ]

  with_server(three_members(), () => {
    expect join("1") == "" and join("2") == ""
    for (route, update) in steps {
      expect send("1", announcement(route) + "sync\n") == "synced\n"
      expect receive("2") == update
    }
  })
}
