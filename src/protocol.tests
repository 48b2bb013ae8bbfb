import ./samples

test "an announcement has a block, a path and then tags" {
  line = "announce 192.0.2.0/24 1 1 4294967295 not:7 label:b only:8 label:a-1 only:9 label:b"
  route = Route { path: [1, 1, 4_294_967_295], labels: ["a-1", "b"] }
  audience = Audience { only: [8, 9], never_to: [7] }
  offer = Offer { route: Frozen.of(route), audience: Frozen.of(audience) }
  expect parse_command(line) == :announce(samples.block("192.0.2.0/24"), offer)
}

test "a block is the same however it's spelled" {
  expect parse_command("withdraw 2001:DB8:0::/32") == :withdraw(samples.block("2001:db8::/32"))
  expect parse_command("why 2001:DB8:0::/32") == :why(samples.block("2001:db8::/32"))
}

test "a line with any mistake isn't a command" {
  line = each(
    "",
    "announce",
    "announce 192.0.2.0/24",
    "announce 192.0.2.0/24 not:2",
    "announce 192.0.2.1/24 1",
    "announce 192.0.2.0/33 1",
    "announce 192.0.2.0/24 0",
    "announce 192.0.2.0/24 4294967296",
    "announce 192.0.2.0/24 1 -2",
    "announce 192.0.2.0/24 1 nto:2",
    "announce 192.0.2.0/24 1 not:",
    "announce 192.0.2.0/24 1 not:2,3",
    "announce 192.0.2.0/24 1 not:2 3",
    "announce 192.0.2.0/24 1 label:",
    "announce 192.0.2.0/24 1 label:a\x1bb",
    "withdraw",
    "withdraw 192.0.2.0/24 1",
    "sync now",
    "why",
    "why 192.0.2.1/24",
    "why 192.0.2.0/24 1",
  )

  expect parse_command(line) is none
}

test "an update reads back as it was written" (path: AsPath, is_labeled: Bool) {
  block = samples.block(each("0.0.0.0/0", "192.0.2.1/32", "::/0", "2001:db8::/48"))
  route = Frozen.of(Route { path, labels: if is_labeled { ["a", "b"] } else { [] } })
  expect parse_command(update_line(Update { block, route })) == :announce(block, Offer { route })
  expect parse_command(update_line(Update { block, route: none })) == :withdraw(block)
}

test "each reason for a goodbye is spelled as README.md gives it" {
  expect Goodbye.all.map(reason => bye_line(reason)).join("").lines() == [
    "bye bad-token",
    "bye removed",
    "bye already-connected",
    "bye bad-line",
    "bye line-too-long",
    "bye silent",
    "bye try-later",
    "bye shutting-down",
  ]
}

test "no line that the server sends has over 4200 bytes" {
  // These blocks grow in their standard spelling, and no line adds more to a route than `why`'s.
  start = "announce {each("::", "1::2:3:4:5:6:7", "::ffff:ffff:ffff")} 1 label:"
  line = start + "a".repeat(max_line_size - start.size)
  some(:announce(block, offer)) = parse_command(line) else panic("the line is valid")
  rule = Int.max_value() - 1
  finding = Finding { route: offer.route, standing: :eligible(Int.min_value()), rule }
  expect finding_line(block, finding, is_first: true).size <= 4200
}
