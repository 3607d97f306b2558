// These tests run the real main, and the real Python walker, on a simulated machine.
import server/scenarios {
  CommandResult, check_all_or_nothing, check_concurrent, main_host, read_file_bytes, remove_file,
  run_command, write_file,
}
import ./helpers { packed }
import ./walker { Walker }

const menu_file: [u8] = embed "../example/menu.json"
const english: [u8] = embed "../example/translations/en.json"
const french: [u8] = embed "../example/translations/fr.json"
const swahili: [u8] = embed "../example/translations/sw.json"

const write_new = "menu.json words --out new"

fn with_example(scene: fn()) {
  scenarios.run(
    main,
    autostart: false,
    files: [
      ("menu.json", menu_file),
      ("words/en.json", english),
      ("words/fr.json", french),
      ("words/sw.json", swahili),
    ],
    scene,
  )
}

fn expect_failure(arguments: Str, exit_code: Int, message: Str) {
  expect run_command(arguments) == CommandResult { exit_code, stderr: "menupacks: {message}\n" }
  for language in ["en", "en-KE", "fr"] { expect read_file_bytes("new/{language}.pack") is none }
}

test "each language gets a pack that the old walker can play" with scenarios {
  with_example(() => {
    expect run_command(write_new) == CommandResult {
      stdout: "en: 3 screens, no previous pack\nfr: 4 screens, no previous pack\n"
        + "sw: 3 screens, no previous pack\n",
    }

    for language in ["en", "fr", "sw"] {
      written = read_file_bytes("new/{language}.pack") else panic("no pack")
      expect Walker.walk(written, [["3", "2"], ["3", "98", "4"]])
        == [:action("pay_water"), :action("pay_television")]
    }
  })
}

const bills_menu = `"choices": [{ "key": "1", "action": "balance" },`
  + `{ "key": "2", "action": "send_money" }, { "key": "3", "menu": "bills", "choices": [`
  + `{ "key": "1", "action": "pay_power" }, { "key": "2", "action": "pay_water" },`
  + `{ "key": "3", "action": "pay_tv" }] }]`

// Writes a menu file with these fields, and the same words for each language that the tests use.
fn write_menu(fields: Str) {
  write_file("menu.json", "\{ \"screen_bytes\": 120, {fields} }")
  for language in ["en", "en-KE", "fr", "sw"] {
    write_file(
      "words/{language}.json",
      `{ "more": "More", "back": "Back",`
        + `"titles": { "home": "Bank", "bills": "Bills", "tv": "TV" },`
        + `"labels": { "balance": "Balance", "send_money": "Send", "bills": "Bills", "tv": "TV",`
        + `"buy_airtime": "Airtime", "take_loan": "Loan",`
        + `"pay_power": "Power", "pay_water": "Water", "pay_tv": "TV", "pay_rent": "Rent" } }`,
    )
  }
}

fn write_previous(language: Str, screens: Str) {
  write_file("old/{language}.pack", packed(screens, language).encode())
}

fn expect_report(report: Str, languages: [Str] = ["en"]) {
  expect run_command("{write_new} --previous old") == CommandResult { stdout: report }
  for language in languages { expect read_file_bytes("new/{language}.pack") is not none }
}

const balance_menu = `"choices": [{ "key": "1", "action": "balance" }]`

test "a retired language's pack is read like any other" with scenarios {
  with_example(() => {
    write_file("old/sw.pack", "MPK1 and no more")
    write_menu(`"languages": ["en"], "retired_languages": ["sw"],` + balance_menu)
    expect_failure(
      "{write_new} --previous old",
      2,
      "the previous sw.pack can't be read: its checksum is wrong",
    )
  })
}

test "an English pack that's copied to fr.pack stops the run" with scenarios {
  with_example(() => {
    write_previous("en", "1=balance")
    write_file("old/fr.pack", packed("1=balance", "en").encode())
    languages = each(
      `"languages": ["en", "fr"],`,
      `"languages": ["en"], "retired_languages": ["fr"],`,
      `"languages": ["en"],`,
    )

    write_menu(languages + balance_menu)
    expect_failure(
      "{write_new} --previous old",
      2,
      `the previous fr.pack isn't named for the language inside it, which is "en"`,
    )
  })
}

test "the language inside a previous pack has to be exactly its file's name" with scenarios {
  with_example(() => {
    inside = each("EN", "en-KE", "en ", "en.pack", "")
    write_file("old/en.pack", packed("1=balance", inside).encode())
    expect_failure(
      "{write_new} --previous old",
      2,
      "the previous en.pack isn't named for the language inside it, which is \"{inside}\"",
    )
  })
}

fn misnamed(name: Str) -> Text {
  "the previous {name} is a pack, but isn't named LANGUAGE.pack"
}

test "a previous pack whose name doesn't end in .pack stops the run" with scenarios {
  with_example(() => {
    name = each("sw.PACK", "sw.pak", "sw", "swahili", "sw.pack.bak")
    write_previous("en", "1=buy_airtime 2=send_money")
    write_file("old/{name}", packed("1=send_money 2=buy_airtime", "sw").encode())
    write_menu(
      each(`"languages": ["en", "sw"],`, `"languages": ["en"],`)
        + `"choices": [{ "key": "1", "action": "buy_airtime" },`
        + `{ "key": "2", "action": "send_money" }]`
    )

    expect_failure("{write_new} --previous old", 2, misnamed(name))
  })
}

test "a file in the previous folder is a pack just if it begins with MPK1" with scenarios {
  with_example(() => {
    name = each(".sw", "notes.txt", "en.pack~", "sw.pack ", "pack", "ሰ")
    contents = each("MPK1", "MPK1 and no more", "", "MPK", "MPK2", "mpk1", " MPK1")
    write_previous("en", "1=balance")
    write_file("old/{name}", contents)
    write_file("old/archive/sw.pack", packed("1=send_money", "sw").encode())
    write_menu(`"languages": ["en"],` + balance_menu)
    if contents.starts_with("MPK1") {
      expect_failure("{write_new} --previous old", 2, misnamed(name))
    } else {
      expect_report("en: 1 screen, 1 of 1 routes kept\n")
    }
  })
}

test "a file in the previous folder that can't be read stops the run" with scenarios {
  with_example(() => {
    write_previous("en", "1=balance")
    write_file("old/notes.txt", "Released in December.")
    main_host().edit_disk(disk => { disk.denied = ["old/notes.txt"] })
    write_menu(`"languages": ["en"],` + balance_menu)
    expect_failure("{write_new} --previous old", 2, `"old/notes.txt": access is denied`)
  })
}

test "previous packs that can't be compared stop the run" with scenarios {
  with_example(() => {
    expect_failure("{write_new} --previous old", 2, `"old": no such file or folder`)
    expect_failure("{write_new} --previous words", 2, "the previous folder has no packs")
    write_file("old/sw.pack", "MPK1 and no more")
    expect_failure(
      "{write_new} --previous old",
      2,
      "the previous sw.pack can't be read: its checksum is wrong",
    )
  })
}

test "an option that's given twice is a wrong command line" with scenarios {
  with_example(() => {
    write_previous("en", "1=send_money 2=balance")
    write_file("french/fr.pack", packed("1=balance", "fr").encode())
    write_menu(`"languages": ["en", "fr"],` + bills_menu)
    (options, repeated) = each(
      ("--out new --previous old --previous french", "--previous"),
      ("--previous=french --out new --previous french", "--previous"),
      ("--out other --out new", "--out"),
      ("--out new --out=new", "--out"),
    )

    ran = run_command("menu.json words {options}")
    expect ran.exit_code == 2 and ran.stdout == ""
    expect ran.stderr.contains("{repeated} was given twice")
    expect read_file_bytes("new/en.pack") is none and read_file_bytes("other/en.pack") is none
  })
}

test "a folder that's already there is left alone" with scenarios {
  with_example(() => {
    expect_failure("menu.json words --out words", 3, "words: it already exists")
    expect read_file_bytes("words/en.json") == copy english
  })
}

test "the previous folder is never written to" with scenarios {
  with_example(() => {
    expect run_command("menu.json words --out old").exit_code == 0
    before = read_file_bytes("old/fr.pack")
    write_file("words/fr.json", french.replace("Solde", "Mon solde"))
    expect_failure("menu.json words --previous old --out old", 3, "old: it already exists")
    expect run_command("{write_new} --previous old").exit_code == 0
    expect read_file_bytes("old/fr.pack") == before and read_file_bytes("new/fr.pack") != before
  })
}

test "whatever fails, all of the packs are written or none" with scenarios {
  set_time_limit(120s)
  with_example(() => check_all_or_nothing(write_new))
}

test "two runs at once don't mix their packs" with scenarios {
  with_example(() => {
    write_file("narrow.json", menu_file.replace("120", "110"))
    check_concurrent(write_new, "narrow.json words --out new", busy: ["in progress"])
  })
}
