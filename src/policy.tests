import ./samples

// Judges a labeled route through 1, 2 and 3 by a policy in JSON.
fn verdict(policy: Str, block: Str = "10.1.0.0/16") -> Verdict {
  judge(json.decode_strict<List<Rule>>(policy), samples.block(block), Route {
    path: [1, 2, 3],
    labels: ["backup"],
  })
}

fn is_matched(conditions: Str, block: Str = "10.1.0.0/16") -> Bool {
  verdict(`[{"then": "reject", ` + conditions + "}]", block) is :reject
}

test "the first rule that matches decides, and with none the preference is 100" {
  expect verdict("[]") == :prefer(100)
  expect verdict(`[{"from": [9], "then": "reject"}]`) == :prefer(100)
  expect verdict(`[{"from": [1], "then": {"prefer": 7}}, {"then": "reject"}]`) == :prefer(7)
  expect verdict(`[{"from": [9], "then": {"prefer": 7}}, {"then": "reject"}]`) == :reject
}

test "a rule can look at the block" {
  expect is_matched(`"within": ["192.0.2.0/24", "10.0.0.0/8"]`)
  expect is_matched(`"within": ["10.1.0.0/16"]`)
  expect not is_matched(`"within": ["10.1.0.0/17"]`)
  expect not is_matched(`"within": ["::/0"]`)
  expect is_matched(`"within": ["::/0"]`, "2001:db8::/32")
  expect is_matched(`"longer_than": 15`) and not is_matched(`"longer_than": 16`)
}

test "a rule can look at the path and the labels" {
  expect is_matched(`"from": [9, 1]`) and not is_matched(`"from": [2, 3]`)
  expect is_matched("\"through\": [9, {each(1, 2, 3)}]")
  expect not is_matched(`"through": [9]`)
  expect is_matched(`"origin": [9, 3]`) and not is_matched(`"origin": [1, 2]`)
  expect is_matched(`"label": "backup"`) and not is_matched(`"label": "back"`)
}

test "a rule needs all of its conditions, and an empty list matches nothing" {
  expect is_matched(`"from": [1], "origin": [3]`)
  expect not is_matched(`"from": [1], "origin": [2]`)
  expect not is_matched(`"from": []`)
}
