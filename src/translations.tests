import unicode

const menu_file: [u8] = embed "../example/menu.json"
const english: [u8] = embed "../example/translations/en.json"

// Why the English is refused once a part of it has been replaced.
fn refusal(part: Str, replacement: Str) -> Text {
  tree = menus.parse(menu_file) catch e { panic("{e.reason}") }
  _ = parse(english.replace(part, replacement), tree) catch e { return e.reason }
  "accepted"
}

test "titles and labels are found by name" {
  translation = parse(english, menus.parse(menu_file))
  expect translation.label("pay_water") == [:words("Water")]
  expect template.longest_size(translation.title("home")) == 26
}

test "nothing may be left untranslated" {
  expect refusal("pay_water", "pay_gas") == "the label of pay_water is missing"
  expect refusal(`, "bills": "Pay bills" }`, "}") == "the title of bills is missing"
  expect refusal(`"More"`, `" "`) == "the label of More is blank"
}

test "two choices of one menu can't have the same label, however it's spelled in JSON" {
  expect refusal(`"Rent"`, each(`"Water"`, `"W\u0061ter"`))
    == "pay_water and pay_rent have the same label in menu bills"
  expect refusal(`"Balance"`, `"Pay bills"`) == "balance and bills have the same label in menu home"
}

test "a label may be nearly another's, or the same as a title, a way back or another menu's" {
  label = each(`"water"`, `"Water "`, `"Water{name}"`, `"Pay bills"`, `"Back"`, `"Balance"`)
  expect refusal(`"Rent"`, label) == "accepted"
}

test "one name may be in a menu twice, as an action or as a menu" {
  twice =
    menu_file.replace(`"action": "buy_airtime"`, each(`"action": "balance"`, `"action": "bills"`))
  _ = parse(english, menus.parse(twice))
}

test "a label that's only a direction mark is blank" {
  expect refusal("Water", "\u{200f}") == "the label of pay_water is blank"
}

// The characters at both ends of each range that has this Unicode property.
fn edges(property: Str) -> List<Char> {
  codes = unicode.property_ranges(property) else panic("no such property")
  codes.map(code => Char.of(u32(code)) else panic("a surrogate"))
}

test "no title or label may be made only of characters that don't show" {
  place = each(`"Hello {name}"`, `"Water"`, `"More"`, `"Back"`)
  unseen = ["Default_Ignorable_Code_Point", "White_Space", "Cc"].flat_map(name => edges(name))
  for c in unseen {
    for text in ["{c}", " {c}\u{ad}{c}"] {
      expect refusal(place, json.quote(text)).ends_with(" is blank")
    }
  }
}

test "a character that doesn't show may stand beside one that does" {
  for c in edges("Default_Ignorable_Code_Point") {
    for text in ["{c}م", "水{c}", "{c}?{c}", "{c}\{name}"] {
      expect refusal("Water", text) == "accepted"
    }
  }
}

test "only a title may have a line break, and nothing may have another control character" {
  expect refusal("Hello ", `Hello\n`) == "accepted"
  expect refusal("Water", `Water\n7 Gas`) == "the label of pay_water has a line break"
  expect refusal("Hello ", `Hello\r`) == "the title of home has a control character"
}

test "an apostrophe from a wrong encoding is refused" {
  expect refusal("Water", `Payer l\u0092eau`) == "the label of pay_water has a control character"
}

test "no title or label may have any of Unicode's control characters, but for a title's line break" {
  (place, subject) = each(
    (`"Hello {name}"`, "the title of home"),
    (`"Water"`, "the label of pay_water"),
    (`"More"`, "the label of More"),
    (`"Back"`, "the label of Back"),
  )

  // Unicode has no control characters above these.
  for code in 0..=0xff {
    c = Char(u8(code))
    if c is '{' | '}' { continue }
    expected = if c is '\n' | '\u{85}' {
      if subject.starts_with("the title") { "accepted" } else { "{subject} has a line break" }
    } else if code is 0..=0x1f | 0x7f..=0x9f {
      "{subject} has a control character"
    } else {
      "accepted"
    }

    for text in ["{c}a", "é{c}é", "\{name}{c}"] {
      expect refusal(place, json.quote(text)) == expected
    }
  }
}

test "Unicode's other line breaks are refused in a label too" {
  line_break = each("\u{85}", "\u{2028}", "\u{2029}", `\u2028`)
  expect refusal("Hello ", "Hello{line_break}") == "accepted"
  expect refusal("Water", "Water{line_break}7 Gas") == "the label of pay_water has a line break"
  expect refusal("More", "\{name}{line_break}") == "the label of More has a line break"
  expect refusal("Back", "{line_break}Back") == "the label of Back has a line break"
}

test "a character that only shares bytes with a line break is accepted" {
  expect refusal("Water", each("Å", "م", "…", "\u{2027}", "a\u{202f}b")) == "accepted"
}

test "a character that only shares bytes with a control character is accepted" {
  expect refusal(each("Hello", "Water"), each("l’eau", "À", "œ", "€", "ሰ")) == "accepted"
}

test "an inserted value has to be declared" {
  expect refusal(`{name}`, `{nom}`)
    == `the title of home inserts {nom}, which the menu file doesn't declare`
  expect refusal(`{name}`, `{name`) == "the title of home has an unmatched brace"
}

// The English, with this JSON as its main menu label.
fn with_main_menu(label: Str) -> List<u8> {
  english.replace(`"more"`, "\"main_menu\": {label}, \"more\"")
}

fn keyed_tree() -> Tree { Tree { ..menus.parse(menu_file), main_menu_key: "00" } }

test "a main menu key needs its label" {
  expect parse(with_main_menu(`"Start"`), keyed_tree()).main_menu == [:words("Start")]
  expect parse(english, keyed_tree()) fails BadTranslation {
    reason: "the label main_menu is missing",
  }

  expect parse(with_main_menu(each("null", "9", `["Start"]`)), keyed_tree()) fails BadTranslation {
    reason: "the label main_menu isn't text",
  }
}

fn expect_same_rules_as_back(text: Str) {
  label = json.quote(text)
  as_back = refusal(`"Back"`, label).replace("of Back", "main_menu")
  tree = keyed_tree()
  words = parse(with_main_menu(label), tree) catch e {
    expect e.reason == as_back
    return
  }

  expect as_back == "accepted"
  expect words.main_menu == parse(english.replace(`"Back"`, label), menus.parse(menu_file)).back
}

test "the main menu label follows the same rules as Back's" (text: Text) {
  expect_same_rules_as_back(text)
}

test "the main menu label is one line that shows, and may insert a declared value" {
  expect_same_rules_as_back(each("", " \u{200f}", "a\nb", "a\u{2028}", "a\tb"))
  expect_same_rules_as_back(each(`{name}`, `{nom}`, `{name`))
}

test "without a main menu key, its label is ignored" {
  label = each(`"Start"`, `""`, `"a\nb"`, `"{nom}"`, "null", "9")
  expect parse(with_main_menu(label), menus.parse(menu_file)).main_menu is none
}

// What a JSON string may have. `high` and then `low` make an emoji, and either is damage by itself.
table Unit  | written: Str | shown: Str {
  letter    | "u"          | "u"
  backslash | `\\`         | `\`
  digits    | "d83c"       | "d83c"
  mark      | `\ufffd`     | "\u{fffd}"
  high      | `\uD83C`     | "<high>"
  low       | `\udfe0`     | "<low>"
}

test "each text reaches the screen whole, or is refused" (units: List<Unit>) {
  place = each("Hello \{name}", "Water", "More", "Back", "Start")
  source = with_main_menu(`"Start"`).replace(place, "?" + units.map(unit => unit.written).join(""))
  meant = "?" + units.map(unit => unit.shown).join("").replace("<high><low>", "🏠")
  tree = keyed_tree()
  words = parse(source, tree) catch e {
    expect meant.has('<') and e.reason.ends_with("has half of a surrogate pair")
    return
  }

  texts = [
    words.title("home"),
    words.label("pay_water"),
    words.more,
    words.back,
    words.main_menu_label(),
  ]
  expect texts.has([:words(meant)])
}

// JSON that no screen could show.
const not_texts: List<Text> = [
  "null",
  "true",
  "5",
  "1e99999",
  `["Water", "\ud83c"]`,
  `{ "a": 1, "a": 2 }`,
  "[".repeat(20_000) + "]".repeat(20_000),
]

// Each place that the example doesn't use. An action has no title, and the home menu has no label.
fn expect_ignored(value: Str) {
  (before, name) = each(
    (`"home"`, "offers"),
    (`"home"`, "pay_water"),
    (`"balance"`, "old_offer"),
    (`"balance"`, "home"),
    (`"balance"`, `party \ud83c`),
    (`"more"`, "main_menu"),
  )

  tree = menus.parse(menu_file)
  source = english.replace(before, "\"{name}\": {value}, {before}")
  expect parse(source, tree) == parse(english, tree)
}

test "an unused entry is ignored, whatever JSON it is" (value: json.Sample) {
  expect_ignored(json.encode(value.tree()))
}

test "an unused entry may be what a used one may not" {
  expect_ignored(each(not_texts + [`"\ud83c"`, `""`, `"a\nb\u0000"`, `"{nom"`, `"Water"`]))
}

test "a used entry that's damaged or isn't text is named" {
  (place, subject) = each(
    (`"Hello {name}"`, "the title of home"),
    (`"Water"`, "the label of pay_water"),
    (`"More"`, "the label more"),
    (`"Back"`, "the label back"),
  )

  for value in not_texts { expect refusal(place, value) == "{subject} isn't text" }
  expect refusal(place, `"Menu \ud83c"`) == "{subject} has half of a surrogate pair"
}

// Why a file that has only these fields is refused, if there's a main menu key.
fn fields_refusal(fields: Str) -> Text {
  tree = keyed_tree()
  _ = parse("\{ {fields}, \"titles\": \{}, \"labels\": \{} }", tree) catch e { return e.reason }
  "accepted"
}

test "of several mistakes in the added lines, the same one is always named" {
  expect fields_refusal(`"more": 1, "back": 1`) == "the label more isn't text"
  expect fields_refusal(`"more": " ", "back": 1`) == "the label back isn't text"
  expect fields_refusal(`"more": " ", "back": " "`) == "the label of More is blank"
  expect fields_refusal(`"more": "More", "back": " "`) == "the label of Back is blank"
  expect fields_refusal(`"more": "More", "back": "Back"`) == "the label main_menu is missing"
}

fn expect_repeat_named(name: Str) {
  field = each("titles", "labels")
  opening = "\"{field}\": \{"
  expect refusal(opening, "{opening} {json.quote(name)}: null, {json.quote(name)}: \"a\",")
    == "\"{field}.{name}\": appears twice"
}

test "any name that appears twice is given" (name: Text) { expect_repeat_named(name) }

test "a name that appears twice is given in full, whether it's used or not" {
  expect_repeat_named(each("bills", "old_offer", "dépôt \"1\"", "a".repeat(300)))
  expect refusal(`"balance"`, `"p\u0061y_rent": "Rent", "balance"`)
    == `"labels.pay_rent": appears twice`
}

test "the file still has to be JSON, with each of its fields once and no others" {
  expect refusal(`"balance"`, `"old": nul, "balance"`).starts_with("must be JSON")
  expect refusal(`"more"`, `"back": "Back", "more"`) == `"back": appears twice`
  expect refusal(`"more": "More",`, "").contains("more")
  expect refusal(`"titles"`, `"title"`).ends_with("isn't allowed here. Did you mean titles?")
  expect refusal(`{ "home": "Hello {name}", "bills": "Pay bills" }`, "[]")
    == `"titles": must be an object`
}
