const example: [u8] = embed "../example/menu.json"

// Why the example is refused once a part of it has been replaced.
fn refusal(part: Str, replacement: Str) -> Text {
  _ = parse(example.replace(part, replacement)) catch e { return e.reason }
  "accepted"
}

test "the example is read as a tree" {
  tree = parse(example)
  expect tree.screen_bytes == 120 and tree.languages == ["en", "fr", "sw"]
  expect tree.home.items.map(item => "{item.key} {item.name()}")
    == ["1 balance", "2 send_money", "3 bills", "5 buy_airtime", "6 change_pin"]
  expect tree.home.actions().join(" ")
    == "balance send_money pay_electricity pay_water pay_school pay_television pay_insurance "
      + "pay_rent buy_airtime change_pin"
}

test "a key is digits that nothing else in its menu uses" {
  expect refusal(`"key": "1"`, each(`"key": "0"`, `"key": "98"`, `"key": ""`, `"key": "1*2"`))
    == `"choices[0].key": must be digits, and not 0 (Back) or 98 (More)`
  expect refusal(`"key": "4"`, `"key": "1"`) == "menu bills uses key 1 twice"
}

test "a choice is an action or a menu with something in it" {
  balance = `"action": "balance"`
  expect refusal(balance, each(`"menu": "a"`, `"action": "a", "choices": []`))
    == "key 1 of menu home needs either an action, or a menu and its choices"
  expect refusal(balance, `"menu": "a", "choices": []`) == "menu a has no choices"
}

test "each language is a plain name, and is listed once" {
  expect refusal(`"fr"`, `"../fr"`) == `"languages[1]": must be letters, digits, _ or -`
  expect refusal(`"fr"`, `"en"`) == "the language en is listed twice"
  expect refusal(`"en", "fr", "sw"`, "") == "there are no languages"
}

test "a retired language may be any text, unless it's also one to write" (language: Text) {
  retired = `"retired_languages": ["de", NAME, "de"], "values"`
  expect refusal(`"values"`, retired.replace("NAME", `"sw"`))
    == "the language sw is in both languages and retired_languages"
  expect (refusal(`"values"`, retired.replace("NAME", json.quote(language))) == "accepted")
    == (language is not "en" | "fr" | "sw")
}

test "a misspelled field, or a limit that a pack can't hold, is refused" {
  expect refusal(`"values"`, `"value"`) == "line 4: value isn't allowed here. Did you mean values?"
  expect refusal("120", each("0", "65536")).contains("screen_bytes")
}

test "a pin has to end at its own action" {
  expect refusal("3*2", "3*1") == "pin 3*1 reaches pay_electricity, and not pay_water"
  expect refusal("3*2", "3*2*1") == "pin 3*2*1 reaches pay_water before its last key"
  expect refusal("3*2", "3*98") == "pin 3*98 ends at menu bills, before any action"
  expect refusal("3*2", "3*7") == `pin 3*7 presses "7", which isn't a key of menu bills`
  expect refusal("3*2", "*3*2") == `pin *3*2 presses "", which isn't a key of menu home`
  expect refusal("3*2", "3*0*3*2") == "pin 3*0*3*2 presses Back, so pin the direct route instead"
}

test "two pins can't disagree" {
  expect refusal("3*2", "98*3*2") == "pin 3*98*4 and pin 98*3*2 need bills on different screens"
  expect refusal(`"3*2"`, `"1"`).ends_with("appears twice")
}

fn reassigning(entries: Str) -> Text { "\"reassigned\": \{ {entries} }, \"values\"" }

test "reassigned keys may include Back and More, and needn't lead anywhere" {
  tree = parse(example.replace(`"values"`, reassigning(`"7*98*0": "nothing", "00": ""`)))
  expect tree.reassigned.covers(["7", "98", "0"], "nothing") and tree.reassigned.covers(["00"], "")
}

test "reassigned keys are digits joined by *, and are listed once" {
  dialed = each("", "*", "1*", "*1", "1**2", "1*#", "1 ", "-1", "١")
  expect refusal(`"values"`, reassigning("\"1\": \"a\", \"{dialed}\": \"a\""))
    == "reassigned has the keys \"{dialed}\", which aren't digits joined by *"
  expect refusal(`"values"`, reassigning(each(`"2*9": "a", "2*9": "a"`, `"2*9": "a", "2*9": "b"`)))
    == `"reassigned.2*9": appears twice`
}

// Why a menu file is refused if this field has these entries.
fn entries_refusal(field: Str, entries: Str) -> Text {
  source = `{ "screen_bytes": 99, "languages": ["en"], "choices": [{ "key": "1", "action": "a" }],`
    + "\"{field}\": \{ {entries} } }"
  _ = parse(source) catch e { return e.reason }
  "accepted"
}

fn expect_repeat_named(name: Str) {
  (field, value) = each(("values", "9"), ("pins", `"a"`), ("reassigned", `"a"`))
  entry = "{json.quote(name)}: {value}"
  expect entries_refusal(field, "{entry}, {entry}") == "\"{field}.{name}\": appears twice"
}

test "any name that appears twice is given" (name: Text) { expect_repeat_named(name) }

test "a long name that appears twice is given in full" {
  expect_repeat_named("98*".repeat(99) + "1")
}

test "an entry whose value is wrong is named" {
  field = each("values", "pins", "reassigned")
  value = each("null", "0", `"\ud83c"`)
  expect entries_refusal(field, "\"3*2\": {value}").starts_with("\"{field}.3*2\": ")
}

test "resplit names only menus of the tree" {
  expect refusal(`"values"`, `"resplit": ["home", "bills", "home"], "values"`) == "accepted"

  name = each("pay_water", "Bills", "3", "", "no such menu")
  expect refusal(`"values"`, "\"resplit\": [\"bills\", \"{name}\"], \"values\"")
    == "resplit names \"{name}\", which isn't a menu"
}

fn with_main_menu_key(value: Str) -> Text { "\"main_menu_key\": {value}, \"pins\": \{" }

const pins_field = `"pins": {`

test "the main menu key is optional, and is digits other than 0 and 98" {
  expect parse(example).main_menu_key is none

  key = each("00", "9", "098", "980")
  expect parse(example.replace(pins_field, with_main_menu_key(json.quote(key)))).main_menu_key
    == key
}

test "any other main menu key is refused" {
  key = each("0", "98", "", "#", "9*9", " 9", "-9", "٩")
  expect refusal(pins_field, with_main_menu_key(json.quote(key)))
    == `"main_menu_key": must be digits, and not 0 (Back) or 98 (More)`
}

test "a main menu key that isn't text is refused" {
  value = each("9", "null", "false", `["9"]`)
  expect refusal(pins_field, with_main_menu_key(value)).contains("main_menu_key")
}

test "a pin can't go by way of the main menu line" {
  (key, pin) = each(("00", "3*00*2"), ("00", "98*00*2"), ("00", "3*98*00*2"), ("2", "98*2"))
  pinned = with_main_menu_key(json.quote(key)) + "\"{pin}\": \"send_money\","
  expect refusal(pins_field, pinned)
    == "pin {pin} presses the main_menu_key, so pin the direct route instead"
}

test "the first screen has no main menu line for a pin to press" {
  expect refusal(pins_field, with_main_menu_key(`"00"`) + `"00*1": "balance",`)
    == `pin 00*1 presses "00", which isn't a key of menu home`
}

test "no menu below the home menu may use the main menu key" {
  expect refusal(pins_field, with_main_menu_key(`"6"`))
    == "menu bills uses key 6, which is the main_menu_key"

  // It's found at any depth, and whatever the menu is called.
  deeper = example.replace(
    `"action": "pay_rent"`,
    `"menu": "home", "choices": [{ "key": "9", "action": "pay_rent" }]`,
  )

  expect parse(deeper.replace(pins_field, with_main_menu_key(`"9"`))) fails BadMenus {
    reason: "menu home uses key 9, which is the main_menu_key",
  }
}

test "the home menu may use the main menu key, and a pin may press it there" {
  shared =
    example.replace(`"key": "2", "action": "send_money"`, `"key": "9", "action": "send_money"`)
  tree = parse(shared.replace(pins_field, with_main_menu_key(`"9"`) + `"9": "send_money",`))
  expect tree.pins[0] == Pin { keys: ["9"], action: "send_money" }
}
