// Scenes of the server starting and stopping. Those of its other work are in scenes/.
import server/scenarios { checkpoint, run_command, send_sigterm, start }
import ./scenes/helpers {
  Config, Files, b, everyone, hello, join, receive, send, send_last, three_members, tokens_file,
  with_files, with_server,
}

with scenarios

// Expects the server not to start, and to log `reason` but no token.
fn expect_bad_setup(files: Files, settings: [Str], reason: Str) {
  with_files(files, settings, autostart: false, () => {
    since = checkpoint()
    _ = start([])
    expect since.exit_codes() == [2]
    expect since.was_logged(reason) and not since.was_logged("the-token")
  })
}

test "the server doesn't start with a bad config" {
  (files, reason) = each(
    (Config(everyone + ["2"]).files(), "member 2 is listed twice"),
    (Config(everyone[1..]).files(), "isn't a member's number"),
    (Config(everyone + ["0"]).files(), "asn"),
    (Config().with_entry("1", `"policy": []`).files(), "may_announce"),
    (Files { config: `{"membres": []}`, tokens: "" }, "membres"),
    (Config().with_field(`"damping": {"reuse_at": 2000}`).files(), "reuse_at < suppress_above"),
    (Config().with_field(`"damping": {"suppress_above": 999}`).files(), "at least 1000"),
  )

  expect_bad_setup(files, [Config().tokens_variable()], reason)
}

test "a tokens file takes the place of TOKENS" {
  ignored = each("TOKENS=1:the-token-of-member-1", "TOKENS=nonsense")
  files = Files { ..Config().files(), tokens: "# Just one.\n2 0 the-token-of-member-2\n" }
  with_files(files, tokens_file + [ignored], () => {
    expect send_last("1", hello("1")) == "bye bad-token\n"
    expect join("2") == ""
  })
}

test "the server doesn't start with a bad tokens file, and doesn't show its tokens" {
  (tokens, reason) = each(
    ("", "empty"),
    ("1 the-token-of-member-1\n", "line 1"),
    ("1 0 the-token-of-member-1\n2 0 the-token-of-member-1\n", "line 2"),
    ("9 0 the-token-of-member-9\n", "isn't a member's number"),
    ("01 0 the-token-of-member-1\n", "isn't a member's number"),
    ("the-token-of-member-1 0 1\n", "isn't a member's number"),
  )

  expect_bad_setup(Files { ..Config().files(), tokens }, tokens_file, reason)
}

test "a shutdown says goodbye, and doesn't wait for an idle member" {
  with_server(() => {
    expect join("1") == ""
    since = checkpoint()
    send_sigterm()
    expect since.exit_codes() == [0]
    expect checkpoint().at - since.at < 1000
    expect receive("1") == "bye shutting-down\n"
  })
}

test "a second server that can't listen exits with 1, and one with no address exits with 2" {
  (listen, exit_code) = each(("--listen 127.0.0.1:8090", 1), ("", 2))
  with_server(three_members(), () => {
    expect join("1") == ""
    second = run_command("{listen} --config config.json --tokens tokens")
    expect second.exit_code == exit_code and second.stdout == ""
    expect send("1", "sync\n") == "synced\n"
  })
}

const example_config: Str = embed "../example.json"

test "with example.json, two members get different routes to one block" {
  files = Files { ..Config(["64501", "64502", "64503"]).files(), config: example_config }
  with_files(files, () => {
    expect join("64501") == "" and join("64502") == "" and join("64503") == ""
    expect send("64501", "announce {b} 64501 label:backup\nannounce 192.0.2.0/25 64501\nsync\n")
      == "synced\n"
    heard = send("64502", "announce {b} 64502 64510 64511\nsync\n")
    expect heard == "announce {b} 64501 label:backup\nannounce 192.0.2.0/25 64501\nsynced\n"
    expect send("64502", "table\n")
      == "route {b} 64501 label:backup\nroute 192.0.2.0/25 64501\nend\n"

    expect receive("64503").ends_with("announce {b} 64502 64510 64511\n")
    expect send("64503", "table\n") == "route {b} 64502 64510 64511\nend\n"
    expect send("64503", "why {b}\n").lines() == [
      "chosen {b} 64502 64510 64511 prefer:100 rule:none",
      "beaten {b} 64501 label:backup prefer:50 rule:2",
      "end",
    ]

    expect send("64503", "why 192.0.2.0/25\n") == "rejected 192.0.2.0/25 64501 rule:1\nend\n"
  })
}
