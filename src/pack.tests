import ./template { Value }
import ./walker { BadPack, Route, Walker }

fn sample() -> Pack {
  home = Screen {
    title: [:words("Hi "), :value(Value { name: "name", max_bytes: 4 })],
    choices: [
      Choice { key: "1", label: [:words("Dépôt")], jump: :action("deposit") },
      Choice { key: more_key, label: [:words("More")], jump: :screen(1) },
    ],
  }

  rest = Screen {
    title: [:words("Hi")],
    choices: [
      Choice { key: "2", label: [:words("Loan")], jump: :action("loan") },
      Choice { key: back_key, label: [:words("Back")], jump: :screen(0) },
    ],
  }

  Pack { language: "fr", screen_bytes: 30, screens: [home, rest] }
}

test "the old walker shows an encoded pack at the sizes that we expect" {
  shown = Walker.longest_screens(sample().encode())
  expect shown == ["Hi xxxx\n1 Dépôt\n98 More", "Hi\n2 Loan\n0 Back"]
  expect shown.map(text => text.size)
    == sample().screens.map(screen => template.longest_size(screen.text()))
}

test "the old walker follows an encoded pack's jumps" {
  bytes = sample().encode()
  expect Walker.routes(bytes)
    == [Route { keys: ["1"], action: "deposit" }, Route { keys: ["98", "2"], action: "loan" }]
  expect Walker.walk(bytes, [["98", "0", "1"], ["98"], ["2"]])
    == [:action("deposit"), :screen, :wrong_key]
}

test "the old walker refuses a damaged pack" {
  var bytes = sample().encode()
  bytes[20] ^= 1
  expect Walker.routes(bytes) fails BadPack { reason: "its checksum is wrong" }
}

// The claims rest on `press`, so it has to mean what the walker does.
test "a pack and the old walker agree on where any keys lead" {
  keys = ["1", "2", "9", "98", "0", ""]
  var sequences: List<List<Text>> = [[]]
  for at in 0..1 + 6 + 36 + 216 {
    for key in keys { sequences.push(sequences[at] + [Text(key)]) }
  }

  built = sample()
  for at, ending in Walker.walk(built.encode(), sequences) {
    expect ending == match built.follow_ignoring_leftovers(sequences[at]) {
      some(:action(name)) => :action(name)
      some(:screen(_)) => :screen
      none => :wrong_key
    }
  }
}
