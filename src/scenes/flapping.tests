// Routes that are suppressed, and that return.
import server/scenarios { checkpoint, close, wait, write_bytes }
import ./helpers {
  Config, announcement, join, many_blocks, receive, replay, seconds_in, send, with_everyone_joined,
  with_server,
}

with scenarios

test "a flapping route gives way to the second best, and returns by itself once it has settled" {
  with_server(Config().with_field(`"damping": {"half_life_seconds": 30}`), () => {
    expect join("1") == "" and join("2") == ""
    _ = send("2", "announce 10.0.0.0/8 2 7\n")
    flap = "withdraw 10.0.0.0/8\nannounce 10.0.0.0/8 1\n"
    expect send("1", flap.repeat(4)).ends_with("suppressed 10.0.0.0/8 60\n")
    expect join("3") == "announce 10.0.0.0/8 2 7\n"
    wait(58s)
    expect receive("3") == ""
    wait(1s)
    expect receive("3") == "announce 10.0.0.0/8 1\n"
  })
}

test "more than a batch of suppressed routes return together, and go with their session" {
  blocks = many_blocks(1100)
  announcements = blocks.map(block => "announce {block} 1\n").join("")
  withdrawals = blocks.map(block => "withdraw {block}\n").join("")
  with_server(Config().with_field(`"damping": {"half_life_seconds": 5}`), () => {
    expect join("1") == ""
    since = checkpoint()
    _ = send("1", (announcements + withdrawals).repeat(3) + announcements)
    expect join("2") == ""
    expect write_bytes("2", "", 20s).bytes().utf8_lossy() == announcements
    expect 10_000 <= checkpoint().at - since.at <= 11_200
    close("1")
    expect receive("2").lines().sorted() == withdrawals.lines().sorted()
  })
}

test "a session that keeps dropping is flapping too" {
  with_server(() => {
    for _ in 0..3 {
      expect join("1") == "" and send("1", "announce 10.0.0.0/8 1\n") == ""
      close("1")
    }

    expect join("1") == ""
    expect send("1", "announce 10.0.0.0/8 1\n").starts_with("suppressed 10.0.0.0/8 179")
    expect join("2") == ""
  })
}

test "a route that's switched off and on by its tags is suppressed the third time" {
  hidden = each("1 only:1", "1 not:3")
  with_everyone_joined(() => {
    _ = send("2", announcement("2 8 9"))
    expect receive("1") == announcement("2 8 9") and receive("3") == announcement("2 8 9")
    for flap in 1..=3 {
      expect send("1", announcement("1") + "sync\n") == "synced\n"
      expect receive("3") == announcement("1")
      reply = send("1", announcement(hidden) + "sync\n").trim_suffix("synced\n")
      expect if flap < 3 { reply == "" } else { seconds_in(reply) is 1798..=1800 }
      expect receive("3") == announcement("2 8 9")
    }

    expect seconds_in(send("1", announcement("1"))) is 1798..=1800
    expect send("3", "table\n") == "route 192.0.2.0/24 2 8 9\nend\n"
  })
}

test "narrowing in steps is one flap, and a network that isn't a member counts too" {
  steps = ["1", "1 not:2", "1 not:2 not:3", "1 not:2 not:3 not:70", "1 only:4"]
  with_everyone_joined(() => {
    lines = steps.map(step => announcement(step)).join("")
    expect send("1", lines + "withdraw 192.0.2.0/24\n" + announcement("1")) == ""
    for member in ["2", "3", "4"] { expect replay(send(member, "table\n")) == ["192.0.2.0/24 1"] }
    expect seconds_in(send("1", announcement("1 not:70"))) is 1798..=1800
    for member in ["2", "3", "4"] { expect receive(member) == "withdraw 192.0.2.0/24\n" }
  })
}

test "each change that both narrows and widens is a flap" {
  with_everyone_joined(() => {
    expect send("1", [2, 3, 2].map(asn => announcement("1 only:{asn}")).join("")) == ""
    expect seconds_in(send("1", announcement("1 only:3"))) is 1798..=1800
  })
}

test "changes that let in the same networks are free, and are all passed on" {
  with_everyone_joined(() => {
    for _ in 0..50 {
      expect send("1", announcement("1 8 only:3 only:4 not:4") + "sync\n") == "synced\n"
      expect receive("3") == announcement("1 8")
      expect send("1", announcement("1 9 label:backup only:3 only:1") + "sync\n") == "synced\n"
      expect receive("3") == announcement("1 9 label:backup")
    }
  })
}
