// These tests run the real main, and the real Python walker, on a simulated machine.
import server/scenarios {
  CommandResult, check_all_or_nothing, check_concurrent, main_host, read_file_bytes, remove_file,
  run_command, write_file,
}
import ./helpers { packed }
import ./walker { Walker }

const menu_file: [u8] = embed "../example/menu.json"
const english: [u8] = embed "../example/translations/en.json"
const french: [u8] = embed "../example/translations/fr.json"
const swahili: [u8] = embed "../example/translations/sw.json"

const write_new = "menu.json words --out new"

fn with_example(scene: fn()) {
  scenarios.run(
    main,
    autostart: false,
    files: [
      ("menu.json", menu_file),
      ("words/en.json", english),
      ("words/fr.json", french),
      ("words/sw.json", swahili),
    ],
    scene,
  )
}

fn expect_failure(arguments: Str, exit_code: Int, message: Str) {
  expect run_command(arguments) == CommandResult { exit_code, stderr: "menupacks: {message}\n" }
  for language in ["en", "en-KE", "fr"] { expect read_file_bytes("new/{language}.pack") is none }
}

test "each language gets a pack that the old walker can play" with scenarios {
  with_example(() => {
    expect run_command(write_new) == CommandResult {
      stdout: "en: 3 screens, no previous pack\nfr: 4 screens, no previous pack\n"
        + "sw: 3 screens, no previous pack\n",
    }

    for language in ["en", "fr", "sw"] {
      written = read_file_bytes("new/{language}.pack") else panic("no pack")
      expect Walker.walk(written, [["3", "2"], ["3", "98", "4"]])
        == [:action("pay_water"), :action("pay_television")]
    }
  })
}

const bills_menu = `"choices": [{ "key": "1", "action": "balance" },`
  + `{ "key": "2", "action": "send_money" }, { "key": "3", "menu": "bills", "choices": [`
  + `{ "key": "1", "action": "pay_power" }, { "key": "2", "action": "pay_water" },`
  + `{ "key": "3", "action": "pay_tv" }] }]`

// Writes a menu file with these fields, and the same words for each language that the tests use.
fn write_menu(fields: Str) {
  write_file("menu.json", "\{ \"screen_bytes\": 120, {fields} }")
  for language in ["en", "en-KE", "fr", "sw"] {
    write_file(
      "words/{language}.json",
      `{ "more": "More", "back": "Back",`
        + `"titles": { "home": "Bank", "bills": "Bills", "tv": "TV" },`
        + `"labels": { "balance": "Balance", "send_money": "Send", "bills": "Bills", "tv": "TV",`
        + `"buy_airtime": "Airtime", "take_loan": "Loan",`
        + `"pay_power": "Power", "pay_water": "Water", "pay_tv": "TV", "pay_rent": "Rent" } }`,
    )
  }
}

fn write_previous(language: Str, screens: Str) {
  write_file("old/{language}.pack", packed(screens, language).encode())
}

fn expect_report(report: Str, languages: [Str] = ["en"]) {
  expect run_command("{write_new} --previous old") == CommandResult { stdout: report }
  for language in languages { expect read_file_bytes("new/{language}.pack") is not none }
}

fn expect_wrong_action(report: Str) {
  expect run_command("{write_new} --previous old") == CommandResult {
    exit_code: 1,
    stdout: report,
    stderr: "menupacks: refused: the keys marked WRONG ACTION now start another action; "
      + "if that's meant, list them in reassigned\n",
  }

  for language in ["en", "sw"] { expect read_file_bytes("new/{language}.pack") is none }
}

// Writes a language's words, for menus named home and bills. `labels` are like "pay_tv=TV".
fn write_words(language: Str, more: Str, back: Str, home: Str, labels: [Str]) {
  listed = labels.map(label => "\"{label.replace("=", `": "`)}\"").join(", ")
  write_file(
    "words/{language}.json",
    "\{ \"more\": \"{more}\", \"back\": \"{back}\", \"labels\": \{ {listed} },"
      + "\"titles\": \{ \"home\": \"{home}\", \"bills\": \"Bills\" } }",
  )
}

test "each language is steered by its own previous pack, as far as it fits" with scenarios {
  with_example(() => {
    write_previous("en", "1=balance 2=send_money 98>1, 3=buy_airtime 4=change_pin 0>0")
    write_previous("fr", "1=balance 98>1, 2=send_money 3=buy_airtime 4=change_pin 0>0")
    write_file(
      "menu.json",
      `{ "screen_bytes": 50, "languages": ["en", "fr", "sw"], "choices": [`
        + `{ "key": "1", "action": "balance" }, { "key": "2", "action": "send_money" },`
        + `{ "key": "3", "action": "buy_airtime" }, { "key": "4", "action": "change_pin" }] }`,
    )

    write_words("en", "More", "Back", "Bank", [
      "balance=Balance", "send_money=Send", "buy_airtime=Airtime", "change_pin=PIN",
    ])

    write_words("fr", "Suite", "Retour", "Banque", [
      "balance=Solde",
      "send_money=Envoyer",
      "buy_airtime=Recharger",
      "change_pin=Code secret",
    ])

    write_words("sw", "Zaidi", "Rudi", "Benki", [
      "balance=Salio", "send_money=Tuma", "buy_airtime=Muda", "change_pin=Siri",
    ])

    expect_report("""
      en: 2 screens, 4 of 4 routes kept
      fr: 2 screens, 3 of 4 routes kept
        changed: 98*2 reached send_money, and now has a wrong key; send_money is at 2
      sw: 1 screen, no previous pack

      """)
  })
}

test "a menu stays for the routes below it, and the next run changes nothing" with scenarios {
  with_example(() => {
    write_previous(
      "en",
      "1=balance 98>1, 2>2 3=buy_airtime 4=change_pin 0>0, 1=pay_power 2=pay_water 3=pay_tv 0>1",
    )

    write_file(
      "menu.json",
      `{ "screen_bytes": 50, "languages": ["en"], "choices": [{ "key": "1", "action": "balance" },`
        + `{ "key": "2", "menu": "bills", "choices": [{ "key": "1", "action": "pay_power" },`
        + `{ "key": "2", "action": "pay_water" }, { "key": "3", "action": "pay_tv" }] },`
        + `{ "key": "3", "action": "buy_airtime" }, { "key": "4", "action": "change_pin" }] }`,
    )

    write_words("en", "More", "Back", "Bank", [
      "balance=Balance",
      "bills=Pay your bills",
      "pay_power=Power",
      "pay_water=Water",
      "pay_tv=TV",
      "buy_airtime=Buy more airtime",
      "change_pin=Change PIN",
    ])

    expect_report("""
      en: 4 screens, 4 of 6 routes kept
        changed: 98*3 reached buy_airtime, and now has a wrong key; buy_airtime is at 98*98*3
        changed: 98*4 reached change_pin, and now has a wrong key; change_pin is at 98*98*4

      """)

    expect run_command("menu.json words --out newer --previous new")
      == CommandResult { stdout: "en: 4 screens, 6 of 6 routes kept\n" }
    expect read_file_bytes("newer/en.pack") == read_file_bytes("new/en.pack")
  })
}

test "a menu below one that's split afresh still keeps the most routes" with scenarios {
  with_example(() => {
    write_previous("en", "1>1 98>3, 1=pay_power 98>2 0>0, 2=pay_water 3=pay_tv 0>1, 2=balance 0>0")

    fields = `"languages": ["en"], "pins": { "1*2": "pay_water" }, "choices": [`
      + `{ "key": "1", "menu": "bills", "choices": [{ "key": "1", "action": "pay_power" },`
      + `{ "key": "2", "action": "pay_water" }, { "key": "3", "action": "pay_tv" }] },`
      + `{ "key": "2", "action": "balance" }]`
    write_menu(fields + `, "resplit": ["bills", "pay_tv"]`)
    expect_failure(write_new, 1, `refused: menu.json: resplit names "pay_tv", which isn't a menu`)

    write_menu(fields + `, "resplit": ["home"]`)
    expect_report("""
      en: 3 screens, 2 of 4 routes kept
        changed: 1*98*2 reached pay_water, and now has a wrong key; pay_water is at 1*2
        changed: 98*2 reached balance, and now has a wrong key; balance is at 2

      """)
  })
}

test "a menu that can't be split is refused before its previous pack is read" with scenarios {
  with_example(() => {
    write_file("old/en.pack", "MPK1 and no more")
    write_menu(`"languages": ["en"], "pins": { "98*1": "balance" },` + bills_menu)
    expect_failure(
      "{write_new} --previous old",
      1,
      "refused: en: menu home can't be split to fit 120 bytes and keep its pins: 98*1",
    )
  })
}

const keyed_words = `{ "more": "More", "back": "Back", "main_menu": "Main menu",`
  + `"titles": { "home": "Welcome", "bills": "Pay bills", "tv": "Television" },`
  + `"labels": { "balance": "Balance", "bills": "Pay bills", "pay_water": "Water",`
  + `"tv": "Television", "pay_dish": "Dish", "pay_cable": "Cable", "send_money": "Send money",`
  + `"buy_airtime": "Buy airtime", "change_pin": "Change PIN", "pay_power": "Electricity",`
  + `"pay_school": "School fees" } }`

const tv_choices = `{ "key": "1", "action": "balance" },`
  + `{ "key": "2", "menu": "bills", "choices": [{ "key": "1", "action": "pay_water" },`
  + `{ "key": "2", "menu": "tv", "choices": [{ "key": "1", "action": "pay_dish" },`
  + `{ "key": "2", "action": "pay_cable" }] }] }`

const long_tv_choices = tv_choices
  + `, { "key": "3", "action": "send_money" }, { "key": "4", "action": "buy_airtime" },`
  + `{ "key": "5", "action": "change_pin" }`

const in_english = `"screen_bytes": 120, "languages": ["en"],`

// Writes a menu file with these fields and choices, and English words that have a main menu label.
fn write_keyed(fields: Str, choices: Str = tv_choices) {
  write_file("menu.json", "\{ {fields} \"choices\": [{choices}] }")
  write_file("words/en.json", keyed_words)
}

test "each screen that had the main menu key is listed if it's changed or dropped" with scenarios {
  with_example(() => {
    narrow = `"screen_bytes": 60, "languages": ["en"],`
    write_keyed(narrow + `"main_menu_key": "00",`, long_tv_choices)
    expect run_command("menu.json words --out old")
      == CommandResult { stdout: "en: 4 screens, no previous pack\n" }
    expect run_command("menu.json words --out same --previous old")
      == CommandResult { stdout: "en: 4 screens, 7 of 7 routes kept\n" }

    write_keyed(narrow + each("", `"main_menu_key": "9",`), long_tv_choices)
    expect_report("""
      en: 4 screens, 7 of 7 routes kept
        changed: 98*00 went back to the first screen, and now has a wrong key
        changed: 2*00 went back to the first screen, and now has a wrong key
        changed: 2*2*00 went back to the first screen, and now has a wrong key

      """)
  })
}

test "an older way back that's now the main menu key isn't listed" with scenarios {
  with_example(() => {
    write_previous(
      "en",
      "1=balance 2>1, 1=pay_water 2>2 0>0 9>0, 1=pay_dish 2=pay_cable 0>1 8>1 9>0",
    )
    write_keyed(in_english + `"main_menu_key": "9",`)
    expect_report("""
      en: 3 screens, 4 of 4 routes kept
        changed: 2*2*8 went back to 2, and now has a wrong key

      """)
  })
}

test "previous keys that now press the main menu line are judged by where they end" with scenarios {
  with_example(() => {
    write_previous("en", "2>1, 9>2 2>3, 1=pay_water 2>4, 9=pay_dish, 1=pay_water")
    write_keyed(in_english + `"main_menu_key": "9",`)
    expect_wrong_action("""
      en: 3 screens, 1 of 3 routes kept
        WRONG ACTION: 2*9*1 reached pay_water, and now reaches balance; pay_water is at 2*1
        changed: 2*2*9 reached pay_dish, and now stops at a menu; pay_dish is at 2*2*1
        new: 1 reaches balance
        new: 2*2*2 reaches pay_cable

      """)
  })
}

test "a longer main menu label may split a menu in its own language" with scenarios {
  with_example(() => {
    write_keyed(
      `"screen_bytes": 65, "languages": ["en", "en-KE"], "main_menu_key": "00",`,
      `{ "key": "1", "action": "balance" }, { "key": "2", "menu": "bills", "choices": [`
        + `{ "key": "1", "action": "pay_water" }, { "key": "2", "action": "pay_power" },`
        + `{ "key": "3", "action": "pay_school" }] }`,
    )

    write_file("words/en-KE.json", keyed_words.replace("Main menu", "Start over"))
    expect run_command(write_new) == CommandResult {
      stdout: "en: 2 screens, no previous pack\nen-KE: 3 screens, no previous pack\n",
    }
  })
}

test "a wrong main menu key, a missing label and a pin by way of it are refused" with scenarios {
  with_example(() => {
    write_keyed(in_english + `"main_menu_key": "98",`)
    expect_failure(
      write_new,
      1,
      `refused: menu.json: "main_menu_key": must be digits, and not 0 (Back) or 98 (More)`,
    )

    write_keyed(`"screen_bytes": 120, "languages": ["en", "fr-SN"], "main_menu_key": "00",`)
    write_file("words/fr-SN.json", keyed_words.replace(`"main_menu": "Main menu",`, ""))
    expect_failure(write_new, 1, "refused: fr-SN: the label main_menu is missing")

    write_keyed(in_english + `"main_menu_key": "00", "pins": { "2*00*1": "balance" },`)
    expect_failure(
      write_new,
      1,
      "refused: menu.json: pin 2*00*1 presses the main_menu_key, so pin the direct route instead",
    )
  })
}

test "a main menu label that ends in half an emoji is refused" with scenarios {
  with_example(() => {
    write_keyed(in_english + `"main_menu_key": "00",`)
    write_file("words/en.json", keyed_words.replace("Main menu", `Menu \ud83c`))
    expect_failure(write_new, 1, "refused: en: the label main_menu has half of a surrogate pair")
  })
}

test "without a main menu key, its label changes no pack or report" with scenarios {
  with_example(() => {
    plain = run_command("menu.json words --out old")
    write_file("words/fr.json", french.replace(`"more"`, `"main_menu": "Accueil", "more"`))
    expect run_command(write_new) == plain and plain.exit_code == 0
    expect read_file_bytes("new/fr.pack") == read_file_bytes("old/fr.pack")
  })
}

const balance_menu = `"choices": [{ "key": "1", "action": "balance" }]`

test "a retired language's pack is read like any other" with scenarios {
  with_example(() => {
    write_file("old/sw.pack", "MPK1 and no more")
    write_menu(`"languages": ["en"], "retired_languages": ["sw"],` + balance_menu)
    expect_failure(
      "{write_new} --previous old",
      2,
      "the previous sw.pack can't be read: its checksum is wrong",
    )
  })
}

test "an English pack that's copied to fr.pack stops the run" with scenarios {
  with_example(() => {
    write_previous("en", "1=balance")
    write_file("old/fr.pack", packed("1=balance", "en").encode())
    languages = each(
      `"languages": ["en", "fr"],`,
      `"languages": ["en"], "retired_languages": ["fr"],`,
      `"languages": ["en"],`,
    )

    write_menu(languages + balance_menu)
    expect_failure(
      "{write_new} --previous old",
      2,
      `the previous fr.pack isn't named for the language inside it, which is "en"`,
    )
  })
}

test "the language inside a previous pack has to be exactly its file's name" with scenarios {
  with_example(() => {
    inside = each("EN", "en-KE", "en ", "en.pack", "")
    write_file("old/en.pack", packed("1=balance", inside).encode())
    expect_failure(
      "{write_new} --previous old",
      2,
      "the previous en.pack isn't named for the language inside it, which is \"{inside}\"",
    )
  })
}

fn misnamed(name: Str) -> Text {
  "the previous {name} is a pack, but isn't named LANGUAGE.pack"
}

test "a previous pack whose name doesn't end in .pack stops the run" with scenarios {
  with_example(() => {
    name = each("sw.PACK", "sw.pak", "sw", "swahili", "sw.pack.bak")
    write_previous("en", "1=buy_airtime 2=send_money")
    write_file("old/{name}", packed("1=send_money 2=buy_airtime", "sw").encode())
    write_menu(
      each(`"languages": ["en", "sw"],`, `"languages": ["en"],`)
        + `"choices": [{ "key": "1", "action": "buy_airtime" },`
        + `{ "key": "2", "action": "send_money" }]`
    )

    expect_failure("{write_new} --previous old", 2, misnamed(name))
  })
}

test "a file in the previous folder is a pack just if it begins with MPK1" with scenarios {
  with_example(() => {
    name = each(".sw", "notes.txt", "en.pack~", "sw.pack ", "pack", "ሰ")
    contents = each("MPK1", "MPK1 and no more", "", "MPK", "MPK2", "mpk1", " MPK1")
    write_previous("en", "1=balance")
    write_file("old/{name}", contents)
    write_file("old/archive/sw.pack", packed("1=send_money", "sw").encode())
    write_menu(`"languages": ["en"],` + balance_menu)
    if contents.starts_with("MPK1") {
      expect_failure("{write_new} --previous old", 2, misnamed(name))
    } else {
      expect_report("en: 1 screen, 1 of 1 routes kept\n")
    }
  })
}

test "a file in the previous folder that can't be read stops the run" with scenarios {
  with_example(() => {
    write_previous("en", "1=balance")
    write_file("old/notes.txt", "Released in December.")
    main_host().edit_disk(disk => { disk.denied = ["old/notes.txt"] })
    write_menu(`"languages": ["en"],` + balance_menu)
    expect_failure("{write_new} --previous old", 2, `"old/notes.txt": access is denied`)
  })
}

test "previous packs that can't be compared stop the run" with scenarios {
  with_example(() => {
    expect_failure("{write_new} --previous old", 2, `"old": no such file or folder`)
    expect_failure("{write_new} --previous words", 2, "the previous folder has no packs")
    write_file("old/sw.pack", "MPK1 and no more")
    expect_failure(
      "{write_new} --previous old",
      2,
      "the previous sw.pack can't be read: its checksum is wrong",
    )
  })
}

test "an option that's given twice is a wrong command line" with scenarios {
  with_example(() => {
    write_previous("en", "1=send_money 2=balance")
    write_file("french/fr.pack", packed("1=balance", "fr").encode())
    write_menu(`"languages": ["en", "fr"],` + bills_menu)
    (options, repeated) = each(
      ("--out new --previous old --previous french", "--previous"),
      ("--previous=french --out new --previous french", "--previous"),
      ("--out other --out new", "--out"),
      ("--out new --out=new", "--out"),
    )

    ran = run_command("menu.json words {options}")
    expect ran.exit_code == 2 and ran.stdout == ""
    expect ran.stderr.contains("{repeated} was given twice")
    expect read_file_bytes("new/en.pack") is none and read_file_bytes("other/en.pack") is none
  })
}

test "a folder that's already there is left alone" with scenarios {
  with_example(() => {
    expect_failure("menu.json words --out words", 3, "words: it already exists")
    expect read_file_bytes("words/en.json") == copy english
  })
}

test "the previous folder is never written to" with scenarios {
  with_example(() => {
    expect run_command("menu.json words --out old").exit_code == 0
    before = read_file_bytes("old/fr.pack")
    write_file("words/fr.json", french.replace("Solde", "Mon solde"))
    expect_failure("menu.json words --previous old --out old", 3, "old: it already exists")
    expect run_command("{write_new} --previous old").exit_code == 0
    expect read_file_bytes("old/fr.pack") == before and read_file_bytes("new/fr.pack") != before
  })
}

test "whatever fails, all of the packs are written or none" with scenarios {
  set_time_limit(120s)
  with_example(() => check_all_or_nothing(write_new))
}

test "two runs at once don't mix their packs" with scenarios {
  with_example(() => {
    write_file("narrow.json", menu_file.replace("120", "110"))
    check_concurrent(write_new, "narrow.json words --out new", busy: ["in progress"])
  })
}
