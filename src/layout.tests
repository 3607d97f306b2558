import ./helpers { menu_json, packed }
import ./walker { Walker }

const french: [u8] = embed "../example/translations/fr.json"

const example_choices = "1=balance 2=send_money 3>bills(1=pay_electricity 2=pay_water "
  + "3=pay_school 4=pay_television 5=pay_insurance 6=pay_rent) 5=buy_airtime 6=change_pin"

const example_pins = `"1": "balance", "3*2": "pay_water", "3*98*4": "pay_television"`

fn french_pack(
  screen_bytes: Int,
  pins: Str = "",
  known: [Route] = [],
  main_menu_key: Str? = none,
  choices: Str = example_choices,
) -> Pack {
  var fields: List<Text> = [`"values": { "name": 20 }`, "\"pins\": \{ {pins} }"]
  if main_menu_key is some(key) { fields.push("\"main_menu_key\": \"{key}\"") }
  tree = menus.parse(menu_json(choices, fields.map(field => field[..]), ["fr"], screen_bytes))
  words = translations.parse(french.replace(`"more"`, `"main_menu": "Accueil", "more"`), tree)
  lay_out(tree, "fr", words, measure(tree, words), known)
}

test "long menus are split, and their choices keep their keys" {
  home = "Bonjour xxxxxxxxxxxxxxxxxxxx"
  expect Walker.longest_screens(french_pack(120).encode()) == [
    "{home}\n1 Solde\n2 Envoyer de l'argent\n3 Payer une facture\n5 Acheter du crédit\n98 Suite",
    "{home}\n6 Changer le code secret\n0 Retour",
    "Payer une facture\n1 Électricité\n2 Eau\n3 Frais de scolarité\n4 Télévision\n"
      + "5 Assurance maladie\n6 Loyer\n0 Retour",
  ]
}

fn jumps(screen: Screen) -> Text {
  described = screen.choices.map(choice => match choice.jump {
    :screen(index) => "{choice.key}>{index}"
    :action(_) => choice.key
  })

  described.join(" ")
}

test "Back leads to the page that offered the menu, or else to the page before" {
  home = ["1 2 98>1", "3>4 98>2 0>0", "5 98>3 0>1", "6 0>2"]
  bills = ["1 2 98>5 0>1", "3 4 98>6 0>4", "5 6 0>5"]
  expect french_pack(75).screens.map(jumps).join(", ") == "{home.join(", ")}, {bills.join(", ")}"
}

test "a choice that fits on no screen is named" {
  _ = french_pack(67)
  expect french_pack(66) fails NoLayout {
    reason: "menu home can't be split to fit 66 bytes: a screen with only send_money takes 68",
  }
}

test "a pinned More is kept even where the menu would fit without it" {
  expect french_pack(999).screens.map(jumps).join(", ") == "1 2 3>1 5 6, 1 2 3 4 5 6 0>0"
  expect french_pack(999, example_pins).screens.map(jumps).join(", ")
    == "1 2 3>1 5 6, 1 2 3 98>2 0>0, 4 5 6 0>1"
}

test "a pin holds each menu on its way in place" {
  expect french_pack(999, `"98*3*98*98*6": "pay_rent"`).screens.map(jumps).join(", ")
    == "1 2 98>1, 3>2 5 6 0>0, 1 2 3 4 98>3 0>1, 5 98>4 0>2, 6 0>3"
}

test "pins that no split can keep are named" {
  expect french_pack(75, example_pins) fails NoLayout {
    reason: "menu home can't be split to fit 75 bytes and keep its pins: 1, 3*98*4",
  }

  expect french_pack(999, `"98*1": "balance"`) fails NoLayout {
    reason: "menu home can't be split to fit 999 bytes and keep its pins: 98*1",
  }
}

// The jumps of the French pack that replaces these screens.
fn steered(previous: Str, screen_bytes: Int = 999, pins: Str = "") -> Text {
  known = Walker.routes(packed(previous).encode())
  french_pack(screen_bytes, pins, known).screens.map(jumps).join(", ")
}

test "moving a menu costs each route below it that could have been kept" {
  home = "1=balance 98>1 5=buy_airtime 6=change_pin, 3>2, 1=pay_electricity 2=pay_water"
  expect steered("{home} 3=pay_school") == "1 2 98>1, 3>2 5 6 0>0, 1 2 3 4 5 6 0>1"

  // A third route that can't be kept anyway leaves a tie, and then the first screen is filled.
  expect steered(home + each("", " 3=pay_rent", " 7=pay_school", " 98>3, 98>4, 98>5, 3=pay_school"))
    == "1 2 3>1 5 6, 1 2 3 4 5 6 0>0"
}

test "a route that presses 0 doesn't steer" {
  expect steered(each("0>1, 6=change_pin", "3>1, 0>2, 98>3, 6=change_pin"))
    == "1 2 3>1 5 6, 1 2 3 4 5 6 0>0"
}

test "a menu is steered only by the routes that still reach it" {
  previous = "3>1 98>3, 98>2, 2=pay_water, 3>4, 98>5, 5=pay_insurance 6=pay_rent"
  expect steered(previous) == "1 2 98>1, 3>2 5 6 0>0, 1 2 3 4 98>3 0>1, 5 6 0>2"
  expect steered(previous, pins: `"5": "buy_airtime"`) == "1 2 3>1 5 6, 1 98>2 0>0, 2 3 4 5 6 0>1"
}

test "a menu is settled before the menus below it" {
  expect steered("3>1 98>3, 98>2, 2=pay_water, 3>4, 6=pay_rent")
    == "1 2 3>1 5 6, 1 98>2 0>0, 2 3 4 5 6 0>1"
}

test "routes that don't fit are given up, and cause no refusal" {
  expect steered("1=balance 2=send_money 5=buy_airtime 6=change_pin", 67)
    == french_pack(67).screens.map(jumps).join(", ")
}

const airtime_at_9 = example_choices.replace("5=buy_airtime", "9=buy_airtime")
const change_pin_at_9 = example_choices.replace("6=change_pin", "9=change_pin")

test "a choice with the main menu key is refused if it can't be on the first screen" {
  expect french_pack(120, main_menu_key: "9", choices: airtime_at_9).press(0, "9")
    == :action("buy_airtime")
  expect french_pack(120, main_menu_key: "9", choices: change_pin_at_9) fails NoLayout {
    reason: "menu home can't be split to fit 120 bytes "
      + "with change_pin on the first screen (its key is the main_menu_key)",
  }

  pins = `"98*5": "buy_airtime"`
  expect french_pack(999, pins, main_menu_key: "9", choices: change_pin_at_9) fails NoLayout {
    reason: "menu home can't be split to fit 999 bytes "
      + "with change_pin on the first screen (its key is the main_menu_key) "
      + "and keep its pins: 98*5",
  }
}

test "no previous route steers a choice with the main menu key off the first screen" {
  known = Walker.routes(packed("98>1, 2=send_money 9=buy_airtime 6=change_pin").encode())
  built = french_pack(999, known: known, main_menu_key: "9", choices: airtime_at_9)
  expect built.screens.map(jumps).join(", ") == "1 2 3>2 9 98>1, 6 0>0 9>0, 1 2 3 4 5 6 0>0 9>0"
}

test "the main menu line comes after Back, and takes room like any other" {
  home = "Bonjour xxxxxxxxxxxxxxxxxxxx"
  built = french_pack(120, main_menu_key: "9")
  expect Walker.longest_screens(built.encode()) == [
    "{home}\n1 Solde\n2 Envoyer de l'argent\n3 Payer une facture\n5 Acheter du crédit\n98 Suite",
    "{home}\n6 Changer le code secret\n0 Retour\n9 Accueil",
    "Payer une facture\n1 Électricité\n2 Eau\n3 Frais de scolarité\n4 Télévision\n"
      + "98 Suite\n0 Retour\n9 Accueil",
    "Payer une facture\n5 Assurance maladie\n6 Loyer\n0 Retour\n9 Accueil",
  ]

  expect built.screens.map(jumps).join(", ")
    == "1 2 3>2 5 98>1, 6 0>0 9>0, 1 2 3 4 98>3 0>0 9>0, 5 6 0>2 9>0"
}

test "a choice that doesn't fit beside the main menu line is named" {
  _ = french_pack(77, main_menu_key: "9")
  expect french_pack(76, main_menu_key: "9") fails NoLayout {
    reason: "menu home can't be split to fit 76 bytes: a screen with only send_money takes 78",
  }
}

test "a route that would go by way of the main menu line doesn't steer" {
  previous = each("3>1, 9>2, 98>3, 6=change_pin", "98>1, 9>2, 1=balance")
  known = Walker.routes(packed(previous).encode())
  expect french_pack(999, known: known, main_menu_key: "9") == french_pack(999, main_menu_key: "9")
}
