// Changing the config and the tokens while members are connected.
import tasks
import server/scenarios { checkpoint, close, reload_config, remove_file, wait, write_file }
import ./helpers {
  Config, Files, announcement, anything, b, c, everyone, expect_no_news, fill_first_members_socket,
  hang_up, hello, join, join_everyone, just_c, many_blocks, receive, reload_with, replay,
  seconds_in, send, send_accepted, send_and_read_once, send_last, sync_everyone,
  with_everyone_joined, with_files,
}

with scenarios

test "a member that a reload adds can sign in, and nobody else is sent anything" {
  with_everyone_joined(() => {
    send_accepted("1", "announce {b} 1\nannounce {c} 1 not:6\n")
    config = Config(everyone + ["6"])
    write_file("config.json", config.files().config)
    write_file("tokens", config.files().tokens)
    wait(10s)
    expect send_last("6", hello("6")) == "bye bad-token\n"
    reload_with(config)
    expect send("6", hello("6")) == "welcome 6 hold 90\nannounce {b} 1\n"
    expect_no_news()
    reload_with(config)
    expect_no_news()
    expect send("6", "sync\n") == "synced\n"
  })
}

test "a member whose policy changes is sent just the differences, without asking" {
  with_everyone_joined(() => {
    send_accepted("1", "announce {b} 1\nannounce {c} 1\n")
    send_accepted("2", "announce {b} 2 8\nannounce 203.0.113.0/24 2\n")
    for _ in 0..10 {
      reload_with(Config().with_policy("3", `[{"from": [1], "then": "reject"}]`))
      expect receive("3") == "announce {b} 2 8\nwithdraw {c}\n"
      reload_with(Config())
      expect receive("3") == "announce {b} 1\nannounce {c} 1\n"
      expect_no_news()
    }
  })
}

test "a route that's no longer allowed is dropped, and returns only when it's announced again" {
  with_everyone_joined(() => {
    send_accepted("1", "announce {b} 1\nannounce {c} 1\n")
    send_accepted("2", "announce {b} 2 8\n")
    for _ in 0..5 {
      reload_with(Config().with_entry("1", just_c))
      expect receive("1") == "refused {b} block-not-allowed\n"
      expect receive("3") == "announce {b} 2 8\n"
      _ = sync_everyone()
      reload_with(Config())
      expect receive("1") == "refresh\n"
      expect_no_news()
      expect send("1", "announce {b} 1\n") == ""
      expect sync_everyone()
        == everyone.map(member => if member == "1" { "" } else { announcement("1") })
    }
  })
}

test "a penalty outlasts a drop and a removal, and only the removal is a flap" {
  with_everyone_joined(() => {
    flaps = "announce {b} 1\nwithdraw {b}\n".repeat(3)
    expect seconds_in(send("1", flaps + "announce {b} 1\n")) == 1800
    reload_with(Config().with_entry("1", just_c))
    expect receive("1") == "refused {b} block-not-allowed\n"
    reload_with(Config())
    expect receive("1") == "refresh\n"
    expect seconds_in(send("1", "announce {b} 1\n")) is 1797..=1800
    reload_with(Config(everyone[1..]))
    expect send_last("1", "") == "bye removed\n"
    reload_with(Config())
    expect join("1") == ""
    expect seconds_in(send("1", "announce {b} 1\n")) is 2169..=2174
  })
}

test "a removal or a new token ends a session, and its routes are gone by `reloaded`" {
  with_everyone_joined(() => {
    send_accepted("1", "announce {b} 1\n")
    send_accepted("2", "announce {b} 2 8\n")
    send_accepted("4", "announce {b} 4 8 9\n")
    reload_with(Config(everyone[1..]).with_token("2", "another-token-for-member-2"))
    expect send("3", "table\n").ends_with("\nroute {b} 4 8 9\nend\n")
    expect send_last("1", "") == "bye removed\n" and send_last("2", "") == "bye bad-token\n"
    for member in ["1", "2"] { expect send_last(member, hello(member)) == "bye bad-token\n" }
    expect send("2", "hello another-token-for-member-2\n")
      == "welcome 2 hold 90\nannounce {b} 4 8 9\n"
  })
}

test "with TOKENS, a removed member's token signs nobody in until it's put back" {
  with_files(Config().files(), [Config().tokens_variable()], () => {
    join_everyone()
    send_accepted("1", "announce {b} 1\n")
    reload_with(Config(everyone[1..]))
    expect send("3", "table\n") == "withdraw {b}\nend\n"
    expect send_last("1", "") == "bye removed\n"
    expect send_last("1", hello("1")) == "bye bad-token\n"
    reload_with(Config())
    expect join("1") == ""
  })
}

test "a lower quota refuses only new blocks, and a new hold time is for new sessions" {
  with_everyone_joined(() => {
    send_accepted("1", [1, 2, 3].map(n => "announce 10.{n}.0.0/16 1\n").join(""))
    config = Config().with_field(`"hold_seconds": 2`)
    reload_with(config.with_entry("1", "{anything}, \"max_blocks\": 2"))
    wait(4s)
    expect_no_news()
    expect send("1", "announce 10.1.0.0/16 1 7\nannounce {b} 1\n")
      == "refused {b} too-many-blocks\n"
    reload_with(config.with_entry("1", "{anything}, \"max_blocks\": 4"))
    expect receive("1") == "refresh\n" and send("1", "announce {b} 1\n") == ""
    expect receive("3") == "announce 10.1.0.0/16 1 7\nannounce {b} 1\n"
    close("4")
    expect send("4", hello("4")).starts_with("welcome 4 hold 2\n")
  })
}

test "a reload that fails changes nothing, and shows no token" {
  config = Config().with_policy("3", `[{"then": "reject"}]`)
  Files { config: good_config, tokens: good_tokens } = config.files()
  damped = config.with_field(`"damping": {"half_life_seconds": 60}`)
  faults: List<(Text, Text?, Str)> = [
    (good_config.first_bytes(good_config.size / 2), good_tokens, "ends too soon"),
    (
      Config { ..config, entries: config.entries + [config.entries[1]] }.files().config,
      good_tokens,
      "member 2 is listed twice",
    ),
    (good_config, none, "can't be read"),
    (good_config, good_tokens + "9 0 the-token-of-member-9\n", "isn't a member's number"),
    (good_config, good_tokens + "the-token-of-member-9 0 9\n", "isn't a member's number"),
    (good_config, good_tokens + "4 the-token-of-member-9\n", "line 6"),
    (good_tokens, good_tokens, "must be JSON"),
    (damped.files().config, good_tokens, "damping"),
  ]

  with_everyone_joined(() => {
    send_accepted("1", "announce {b} 1\n")
    since = checkpoint()
    for (config_text, tokens, reason) in faults {
      if tokens is some(text) { write_file("tokens", text) } else { remove_file("tokens") }

      printed = hang_up([("config.json", config_text)])
      expect printed.starts_with("reload failed: ") and printed.contains(reason)
      expect printed.count("\n") == 1
      expect_no_news()
      expect send("3", "table\n") == "route {b} 1\nend\n"
    }

    expect not since.output().contains("the-token") and not since.was_logged("the-token")
    reload_with(config)
    expect receive("3") == "withdraw {b}\n"
  })
}

test "a member that's behind is sent the differences, and a reload doesn't wait for it" {
  is_held_up_in_a_table = each(false, true)
  with_everyone_joined(() => {
    expect send("3", "announce {b} 3\n") == ""
    _ = fill_first_members_socket()
    var heard = if is_held_up_in_a_table {
      receive("1") + send_and_read_once("1", "table\n")
    } else {
      ""
    }

    for rejected in [2, 3, 2] {
      reload_with(Config().with_policy("1", "[\{\"from\": [{rejected}], \"then\": \"reject\"}]"))
    }

    heard.add(receive("1"))
    updates = heard.lines().filter(line => not line.starts_with("route") and line != "end")
    expect replay(updates.join("\n") + "\n" + send("1", "table\n")) == ["{b} 3"]
  })
}

test "a dismissed member's waiting lines have no effect, even on its next session" {
  with_everyone_joined(() => {
    expect send("1", "announce {b} 1\n") == ""
    _ = fill_first_members_socket()
    _ = send_and_read_once("1", "sync\n".repeat(10_001) + "announce 11.0.0.0/8 1\nwithdraw {c}\n")
    reload_with(Config().with_token("1", "another-token-for-member-1"))
    expect send("3", "table\n") == "announce {b} 1\nwithdraw {b}\nend\n"
    expect send("new", "hello another-token-for-member-1\nannounce {c} 1\n").starts_with("welcome")
    expect send_last("1", "withdraw {c}\n").ends_with("\nbye bad-token\n")
    expect send("3", "table\n") == "announce {c} 1\nroute {c} 1\nend\n"
    expect send("new", "sync\n") == "synced\n"
  })
}

test "a member that's behind gets a reload's notices in their turn among its replies" {
  with_everyone_joined(() => {
    expect send("1", "announce {b} 1\n") == ""
    updates = fill_first_members_socket()
    var heard = send_and_read_once("1", "sync\n")
    reload_with(Config().with_entry("1", just_c + `, "max_blocks": 2000000`))
    heard.add(send("1", "announce 11.0.0.0/8 1\n"))
    expect heard
      == updates
        + "synced\nrefused {b} block-not-allowed\nrefresh\nrefused 11.0.0.0/8 block-not-allowed\n"
  })
}

test "only a limit that lets in something new brings a refresh" {
  (fields, notice) = each(
    (`"may_announce": ["10.0.0.0/9", "10.128.0.0/9", "10.1.0.0/16"], "max_blocks": 5`, ""),
    (`"may_announce": ["10.0.0.0/9"], "max_blocks": 4`, ""),
    (`"may_announce": ["10.0.0.0/8"], "max_blocks": 4`, "refresh\n"),
    (`"may_announce": ["::/0"], "max_blocks": 6`, "refresh\n"),
    (`"may_announce": [], "max_blocks": 6`, "refresh\n"),
  )

  with_everyone_joined(() => {
    halves = `"may_announce": ["10.0.0.0/9", "10.128.0.0/9"], "max_blocks": 5`
    reload_with(Config().with_entry("1", halves))
    reload_with(Config().with_entry("1", fields))
    expect sync_everyone() == [notice, "", "", "", ""]
  })
}

test "a new policy isn't applied to routes that the same reload takes away" {
  blocks = many_blocks(1100)
  preferring_2 = `[{"from": [2], "then": {"prefer": 200}}]`
  config = each(Config().with_entry("2", just_c), Config(["1", "3", "4", "5"]))
  with_everyone_joined(() => {
    for member in ["1", "2"] {
      _ = send(member, blocks.map(block => "announce {block} {member}\n").join(""))
    }

    _ = sync_everyone()
    reload_with(config.with_policy("3", preferring_2))
    expect send("3", "sync\n") == "synced\n" and send("4", "sync\n") == "synced\n"
  })
}

test "a withheld route doesn't show in the order of a reload's refusals" {
  secret = each("", "announce {c} 1 not:2\n")
  nothing = `"may_announce": []`
  with_everyone_joined(() => {
    send_accepted("1", secret)
    send_accepted("2", "announce {c} 2\nannounce {b} 2\n")
    reload_with(Config().with_entry("1", nothing).with_entry("2", nothing))
    expect receive("2") == "refused {b} block-not-allowed\nrefused {c} block-not-allowed\n"
  })
}

test "members that act during reloads replay to the tables that the last files give" {
  restricted = Config(["1", "2", "3"])
    .with_entry("1", just_c)
    .with_policy("3", `[{"through": [8], "then": "reject"}]`)
  scripts = [
    "announce {b} 1\nannounce {c} 1 7\n",
    "announce {b} 2 8\nannounce {c} 2\nwithdraw {c}\n",
    "announce {b} 3 7 7\n",
    "announce {c} 4\n",
  ]

  with_everyone_joined(() => {
    since = checkpoint()
    (heard, _) = simulate(
      only: [],
      () => tasks.all(
        () => tasks.map_index(4, i => send("{i + 1}", scripts[i])),
        () => {
          for config in [Config().with_policy("3", `[{"then": "reject"}]`), restricted] {
            files = config.files()
            reload_config([("config.json", files.config), ("tokens", files.tokens)])
          }
        },
      ),
    )

    wait(1s)
    expect since.output().ends_with("reloaded\n")
    refusal = "refused {b} block-not-allowed\n"
    first = heard[0] + send("1", "table\n")
    expect first.count(refusal) == 1 and replay(first.replace(refusal, "")) == ["{b} 2 8"]
    expect replay(heard[1] + send("2", "table\n")) == ["{b} 3 7 7", "{c} 1 7"]
    expect replay(heard[2] + send("3", "table\n")) == ["{c} 1 7"]
    expect (heard[3] + receive("4")).ends_with("bye removed\n")
  })
}
