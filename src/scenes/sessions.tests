// Signing in, lines and their replies, and the hold time.
import tasks
import server/scenarios { close, wait, write_bytes, write_bytes_until }
import ./helpers {
  Config, Files, Request, hang_up, hello, join, just_ten, receive, send, send_last, three_members,
  tokens_file, with_files, with_server,
}

with scenarios

test "a token says which member is calling" {
  settings: List<Str> = each(tokens_file, [Config().tokens_variable()])
  with_files(Config().files(), settings, () => {
    expect send("2", hello("2") + "sync\r\n") == "welcome 2 hold 90\nsynced\n"
    expect send_last("stranger", hello("9") + "sync\n") == "bye bad-token\n"
    expect send_last("stranger", "sync\n") == "bye bad-line\n"
  })
}

test "a connection has ten seconds to say hello, however it spreads its bytes out" {
  piece = each("", "h")
  with_server(() => {
    for _ in 0..3 {
      expect write_bytes_until("stranger", piece, 3s, _ => false).bytes().is_empty()
    }

    expect write_bytes("stranger", piece, 2s).bytes().utf8_lossy() == "bye silent\n"

    expect write_bytes("1", "hello", 9s).bytes().is_empty()
    expect send("1", " the-token-of-member-1\n") == "welcome 1 hold 90\n"
    wait(20s)
    expect send("1", "sync\n") == "synced\n"
  })
}

test "a member has one session at a time" {
  with_server(() => {
    replies = simulate(only: [], () => tasks.map_index(3, i => send("try-{i}", hello("1"))))
    expect replies.count(reply => reply == "welcome 1 hold 90\n") == 1
    expect replies.count(reply => reply == "bye already-connected\n") == 2
  })
}

test "a second session that's refused leaves the first one's routes alone" {
  with_server(() => {
    expect join("1") == "" and join("2") == ""
    _ = send("1", "announce 10.0.0.0/8 1\n")
    expect send_last("again", hello("1") + "withdraw 10.0.0.0/8\n") == "bye already-connected\n"
    expect send("2", "table\n") == "announce 10.0.0.0/8 1\nroute 10.0.0.0/8 1\nend\n"
    expect send("1", "sync\n") == "synced\n"
  })
}

test "a member may join five times in a row, and then once every ten seconds" {
  visit = hello("1") + "dance\n"
  admitted = "welcome 1 hold 90\nbye bad-line\n"
  with_server(() => {
    for _ in 0..5 { expect send_last("1", visit) == admitted }
    expect send_last("1", visit) == "bye try-later\n"
    expect join("2") == ""
    for _ in 0..3 {
      wait(9s)
      expect send_last("1", visit) == "bye try-later\n"
      wait(1s)
      expect send_last("1", visit) == admitted
    }
  })
}

test "second sessions that are refused don't use up a member's joins" {
  with_server(() => {
    expect join("1") == ""
    for _ in 0..10 {
      expect send_last("again", hello("1")) == "bye already-connected\n"
    }

    close("1")
    expect join("1") == ""
  })
}

test "a bad line ends the session, and the member may come back" {
  with_server(() => {
    expect join("1") == ""
    expect send_last("1", "dance\nsync\n") == "bye bad-line\n"
    expect join("1") == ""
    expect send_last("1", "x".repeat(5000) + "\n") == "bye line-too-long\n"
  })
}

test "a line that's too long doesn't cost the replies to those before it" {
  // After a burst of input, the server reads enough at once to get the last three lines together.
  burst = "withdraw 10.0.0.0/8\n".repeat(2000)
  with_server(Config().with_entry("1", just_ten), () => {
    expect join("1") == ""
    expect send_last("1", burst + "announce 11.0.0.0/8 1\nsync\n" + "x".repeat(5000) + "\n")
      == "refused 11.0.0.0/8 block-not-allowed\nsynced\nbye line-too-long\n"
  })
}

type BurstSize = Int where 0 <= it <= 2000

test "each line is answered once and in order, however the session then ends" (
  burst_size: BurstSize,
  requests: List<Request>,
) {
  (ending, reason) = each(
    ("dance\nsync\n", "bad-line"),
    ("x".repeat(5000) + "\nsync\n", "line-too-long"),
    ("sy", "silent"),
  )

  sent = List.filled(burst_size, Request.withdrawal) + requests
  with_server(Config().with_entry("1", just_ten), () => {
    expect join("1") == ""
    lines = sent.map(request => "{request.line}\n").join("") + ending
    expect write_bytes_until("1", lines, 100s, _ => false).bytes().utf8_lossy()
      == sent.map(request => request.reply).join("") + "bye {reason}\n"
  })
}

test "a session lasts while its member speaks within the hold time" {
  with_server(() => {
    expect join("1") == ""
    wait(80s)
    expect send("1", "sync\n") == "synced\n"
    wait(80s)
    expect receive("1") == ""
    wait(10s)
    expect send_last("1", "") == "bye silent\n"
  })
}

test "being sent updates doesn't keep a silent member's session alive" {
  with_server(Config().with_field(`"hold_seconds": 5`), () => {
    expect join("1") == "" and join("2") == ""
    for hop in 10..14 {
      expect send("2", "announce ::/0 2 {hop}\n") == ""
      expect receive("1") == "announce ::/0 2 {hop}\n"
    }

    expect send_last("1", "") == "bye silent\n"
  })
}

test "a line may arrive in pieces, each within the hold time, and may have 4096 bytes" {
  ending = each("\n", " ")
  with_server(Config().with_field(`"hold_seconds": 2`), () => {
    expect join("1") == ""
    for piece in ["sy", "nc", " ".repeat(4092), "\r"] { expect send("1", piece) == "" }
    expect send("1", "\n") == "synced\n"
    expect send_last("1", "sync" + " ".repeat(4093) + ending) == "bye line-too-long\n"
  })
}

// The hash of "first-example-token".
const hashed = "sha256:05c0d629dd4bd580cd6b1a556e0d1baa257be22ec95122942433174c70ad53ce"

test "a session lasts while its token is in the file, hashed or not, among any others" {
  files = Files { ..three_members().files(), tokens: "1 0 second-example-token\n1 0 {hashed}\n" }
  with_files(files, () => {
    expect send_last("stranger", "hello {hashed}\n") == "bye bad-token\n"
    expect send("1", "hello first-example-token\n") == "welcome 1 hold 600\n"
    expect send_last("again", "hello second-example-token\n") == "bye already-connected\n"
    for kept in [hashed, "first-example-token"] {
      expect hang_up([("tokens", "1 0 {kept}\n")]) == "reloaded\n"
      expect send("1", "sync\n") == "synced\n"
    }

    expect hang_up([("tokens", "1 0 second-example-token\n")]) == "reloaded\n"
    expect send_last("1", "") == "bye bad-token\n"
  })
}

test "in TOKENS, a hash is taken as the token itself" {
  config = three_members().with_token("1", hashed)
  with_files(config.files(), [config.tokens_variable()], () => {
    expect send_last("1", "hello first-example-token\n") == "bye bad-token\n"
    expect send("1", "hello {hashed}\n") == "welcome 1 hold 600\n"
  })
}

test "the server's lines may be longer than the 4096 bytes that a member's may" {
  path = "1" + " 3".repeat(2039)
  (sent, update) = ("announce 1.2.3.4 {path}", "announce 1.2.3.4/32 {path}")
  chosen = "chosen 1.2.3.4/32 {path} prefer:100 rule:none"
  expect (sent.size, update.size, chosen.size) == (4096, 4099, 4118)
  with_server(three_members(), () => {
    expect join("1") == "" and join("2") == ""
    expect send("1", "{sent}\nsync\n") == "synced\n"
    expect receive("2") == "{update}\n"
    expect send("2", "why 1.2.3.4\n") == "{chosen}\nend\n"
  })
}
