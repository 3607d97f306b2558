import unicode

const menu_file: [u8] = embed "../example/menu.json"
const english: [u8] = embed "../example/translations/en.json"

// Why the English is refused once a part of it has been replaced.
fn refusal(part: Str, replacement: Str) -> Text {
  tree = menus.parse(menu_file) catch e { panic("{e.reason}") }
  _ = parse(english.replace(part, replacement), tree) catch e { return e.reason }
  "accepted"
}

test "titles and labels are found by name" {
  translation = parse(english, menus.parse(menu_file))
  expect translation.label("pay_water") == [:words("Water")]
  expect template.longest_size(translation.title("home")) == 26
}

test "nothing may be left untranslated" {
  expect refusal("pay_water", "pay_gas") == "the label of pay_water is missing"
  expect refusal(`, "bills": "Pay bills" }`, "}") == "the title of bills is missing"
  expect refusal(`"More"`, `" "`) == "the label of More is blank"
}

test "a label that's only a direction mark is blank" {
  expect refusal("Water", "\u{200f}") == "the label of pay_water is blank"
}

// The characters at both ends of each range that has this Unicode property.
fn edges(property: Str) -> List<Char> {
  codes = unicode.property_ranges(property) else panic("no such property")
  codes.map(code => Char.of(u32(code)) else panic("a surrogate"))
}

test "no title or label may be made only of characters that don't show" {
  place = each(`"Hello {name}"`, `"Water"`, `"More"`, `"Back"`)
  unseen = ["Default_Ignorable_Code_Point", "White_Space", "Cc"].flat_map(name => edges(name))
  for c in unseen {
    for text in ["{c}", " {c}\u{ad}{c}"] {
      expect refusal(place, json.quote(text)).ends_with(" is blank")
    }
  }
}

test "a character that doesn't show may stand beside one that does" {
  for c in edges("Default_Ignorable_Code_Point") {
    for text in ["{c}م", "水{c}", "{c}?{c}", "{c}\{name}"] {
      expect refusal("Water", text) == "accepted"
    }
  }
}

test "only a title may have a line break, and nothing may have another control character" {
  expect refusal("Hello ", `Hello\n`) == "accepted"
  expect refusal("Water", `Water\n7 Gas`) == "the label of pay_water has a line break"
  expect refusal("Hello ", `Hello\r`) == "the title of home has a control character"
}

test "an apostrophe from a wrong encoding is refused" {
  expect refusal("Water", `Payer l\u0092eau`) == "the label of pay_water has a control character"
}

test "no title or label may have any of Unicode's control characters, but for a title's line break" {
  (place, subject) = each(
    (`"Hello {name}"`, "the title of home"),
    (`"Water"`, "the label of pay_water"),
    (`"More"`, "the label of More"),
    (`"Back"`, "the label of Back"),
  )

  // Unicode has no control characters above these.
  for code in 0..=0xff {
    c = Char(u8(code))
    if c is '{' | '}' { continue }
    expected = if c is '\n' | '\u{85}' {
      if subject.starts_with("the title") { "accepted" } else { "{subject} has a line break" }
    } else if code is 0..=0x1f | 0x7f..=0x9f {
      "{subject} has a control character"
    } else {
      "accepted"
    }

    for text in ["{c}a", "é{c}é", "\{name}{c}"] {
      expect refusal(place, json.quote(text)) == expected
    }
  }
}

test "Unicode's other line breaks are refused in a label too" {
  line_break = each("\u{85}", "\u{2028}", "\u{2029}", `\u2028`)
  expect refusal("Hello ", "Hello{line_break}") == "accepted"
  expect refusal("Water", "Water{line_break}7 Gas") == "the label of pay_water has a line break"
  expect refusal("More", "\{name}{line_break}") == "the label of More has a line break"
  expect refusal("Back", "{line_break}Back") == "the label of Back has a line break"
}

test "a character that only shares bytes with a line break is accepted" {
  expect refusal("Water", each("Å", "م", "…", "\u{2027}", "a\u{202f}b")) == "accepted"
}

test "a character that only shares bytes with a control character is accepted" {
  expect refusal(each("Hello", "Water"), each("l’eau", "À", "œ", "€", "ሰ")) == "accepted"
}

test "an inserted value has to be declared" {
  expect refusal(`{name}`, `{nom}`)
    == `the title of home inserts {nom}, which the menu file doesn't declare`
  expect refusal(`{name}`, `{name`) == "the title of home has an unmatched brace"
}
