import ./samples

// The town, with one piece of its text replaced.
fn parse_changed(before: Str, after: Str) -> Network {
  parse(samples.town_json.replace(before, after))
}

test "names become positions in the network's lists" {
  town = samples.town()
  expect town.controllers == ["North", "East", "West"]
  expect town.find_switch("east-tie") == 6
  expect town.switches[6]
    == Switch { name: "east-tie", from: 8, to: 5, controller: 1, position: :open }
  expect town.nodes[8] == "e2" and town.find_segment("n3") == 5
}

test "closes are tried with the breakers first, and otherwise in the file's order" {
  expect samples.town().closing_order == [0, 4, 7, 1, 2, 3, 5, 6, 8, 9]
}

test "a source isn't a segment" {
  expect samples.town().find_segment(each("north", "west", "nowhere")) is none
}

test "wiring mistakes are refused" {
  expect parse_changed(`"w2"]`, `"w2", "north"]`) fails Mistake.repeated_name("north")
  expect parse_changed(`"n2-n3"`, `"n1-n2"`) fails Mistake.repeated_name("n1-n2")
  expect parse_changed(`"to": "n2"`, `"to": "n9"`) fails Mistake.unknown_end("n1-n2", "n9")
  expect parse_changed(`"from": "n1"`, `"from": "n9"`) fails Mistake.unknown_end("n1-n2", "n9")
  expect parse_changed(`"to": "n2"`, `"to": "n1"`) fails Mistake.same_ends("n1-n2")
}

test "a name that would garble the timeline is refused" {
  name = each(`""`, `" "`, `"a\nb"`, `"a\u001b[2J"`)
  expect parse_changed(`"East"`, name) fails json.Error { path: "switches[4].controller", .. }
}

test "a switch has to be open or closed" {
  expect parse_changed(`"open"`, `"ajar"`) fails json.Error { path: "switches[6].position", .. }
  expect parse_changed(`, "position": "open"`, "") fails json.Error { .. }
}

test "each node has its load, and a source that's left out has no limit" {
  town = samples.loaded_town(`"west": 1000000000, "east": 0`)
  expect town.has_loads and town.loads == [0, 0, 0, 100, 200, 300, 400, 250, 250, 150, 150]
  expect town.capacities == [none, 0, 1_000_000_000]
  expect not samples.town().has_loads and samples.town().capacities == [none, none, none]
}
