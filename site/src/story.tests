fn draft(name: Str, causes: List<Text>) -> Draft {
  Draft { name, gist: "it happened", causes, wordings: [told(:chatter, "it happened")] }
}

test "causes are found by name, and keep their order" {
  story = Story([draft("rain", []), draft("wind", []), draft("cold", ["wind", "rain"])])
  expect story.incidents[2].causes == [1, 0]
  expect story.incidents.map(it => it.is_opening()) == [true, true, false]
}

test "a cause has to come earlier" {
  cause = each("rain", "cold", "snow")
  expect Story([draft("rain", [cause]), draft("cold", [])]) fails Flaw.cause_not_earlier(_)
}

test "two incidents can't share a name" {
  expect Story([draft("rain", []), draft("rain", [])]) fails Flaw.repeated_name("rain")
}

test "an incident follows its cause's slant if it can, and otherwise turns the story" {
  wordings: List<Wording> = [told(:rescue, "I saved it"), told(:theft, "I took it")]
  incident = Incident { gist: "I had it", causes: [0], wordings }
  expect incident.wording_after(:theft).words == "I took it"
  expect incident.wording_after(:feud).words == "I saved it"
}
