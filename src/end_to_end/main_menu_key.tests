// The line that `main_menu_key` adds after each Back.
import server/scenarios { CommandResult, run_command }
import ./fixtures {
  Words, contents_of, expect_failure, expect_report, expect_wrong_action, replace_in, with_example,
  write_menu, write_new, write_previous, write_words,
}

const three_levels = "1=balance 2>bills(1=pay_water 2>tv(1=pay_dish 2=pay_cable))"

test "each screen that had the main menu key is listed if it's changed or dropped" with scenarios {
  with_example(() => {
    choices = "{three_levels} 3=send_money 4=buy_airtime 5=change_pin"
    write_menu(choices, [`"main_menu_key": "00"`], screen_bytes: 60)
    expect run_command("menu.json words --out old")
      == CommandResult { stdout: "en: 4 screens, no previous pack\n" }
    expect run_command("menu.json words --out same --previous old")
      == CommandResult { stdout: "en: 4 screens, 7 of 7 routes kept\n" }

    replace_in("menu.json", `, "main_menu_key": "00"`, each("", `, "main_menu_key": "9"`))
    expect_report("""
      en: 4 screens, 7 of 7 routes kept
        changed: 98*00 went back to the first screen, and now has a wrong key
        changed: 2*00 went back to the first screen, and now has a wrong key
        changed: 2*2*00 went back to the first screen, and now has a wrong key

      """)
  })
}

test "an older way back that's now the main menu key isn't listed" with scenarios {
  with_example(() => {
    write_previous(
      "en",
      "1=balance 2>1, 1=pay_water 2>2 0>0 9>0, 1=pay_dish 2=pay_cable 0>1 8>1 9>0",
    )

    write_menu(three_levels, [`"main_menu_key": "9"`])
    expect_report("""
      en: 3 screens, 4 of 4 routes kept
        changed: 2*2*8 went back to 2, and now has a wrong key

      """)
  })
}

test "previous keys that now press the main menu line are judged by where they end" with scenarios {
  with_example(() => {
    write_previous("en", "2>1, 9>2 2>3, 1=pay_water 2>4, 9=pay_dish, 1=pay_water")
    write_menu(three_levels, [`"main_menu_key": "9"`])
    expect_wrong_action("""
      en: 3 screens, 1 of 3 routes kept
        WRONG ACTION: 2*9*1 reached pay_water, and now reaches balance; pay_water is at 2*1
        changed: 2*2*9 reached pay_dish, and now stops at a menu; pay_dish is at 2*2*1
        new: 1 reaches balance
        new: 2*2*2 reaches pay_cable

      """)
  })
}

test "a longer main menu label may split a menu in its own language" with scenarios {
  with_example(() => {
    write_menu(
      "1=balance 2>bills(1=pay_water 2=pay_power 3=pay_school)",
      [`"main_menu_key": "00"`],
      languages: ["en", "en-KE"],
      screen_bytes: 65,
    )

    write_words("en-KE", Words { main_menu: "Start over" })
    expect run_command(write_new) == CommandResult {
      stdout: "en: 2 screens, no previous pack\nen-KE: 3 screens, no previous pack\n",
    }
  })
}

test "a wrong main menu key, a missing label and a pin by way of it are refused" with scenarios {
  with_example(() => {
    write_menu(three_levels, [`"main_menu_key": "98"`])
    expect_failure(
      write_new,
      1,
      `refused: menu.json: "main_menu_key": must be digits, and not 0 (Back) or 98 (More)`,
    )

    write_menu(three_levels, [`"main_menu_key": "00"`], languages: ["en", "fr-SN"])
    write_words("fr-SN", Words { main_menu: none })
    expect_failure(write_new, 1, "refused: fr-SN: the label main_menu is missing")

    write_menu(three_levels, [`"main_menu_key": "00"`, `"pins": { "2*00*1": "balance" }`])
    expect_failure(
      write_new,
      1,
      "refused: menu.json: pin 2*00*1 presses the main_menu_key, so pin the direct route instead",
    )
  })
}

test "a main menu label that ends in half an emoji is refused" with scenarios {
  with_example(() => {
    write_menu(three_levels, [`"main_menu_key": "00"`])
    write_words("en", Words { main_menu: `Menu \ud83c` })
    expect_failure(write_new, 1, "refused: en: the label main_menu has half of a surrogate pair")
  })
}

test "without a main menu key, its label changes no pack or report" with scenarios {
  with_example(() => {
    plain = run_command("menu.json words --out old")
    replace_in("words/fr.json", `"more"`, `"main_menu": "Accueil", "more"`)
    expect run_command(write_new) == plain and plain.exit_code == 0
    expect contents_of("new/fr.pack") == contents_of("old/fr.pack")
  })
}

test "a pinned home choice may have the main menu key, and U+FFFD in its label" with scenarios {
  with_example(() => {
    write_menu("2>bills(1=balance) 9=send_money", [
      `"main_menu_key": "9"`,
      `"pins": { "9": "send_money" }`,
    ])

    replace_in("words/en.json", "Send money", "Send money \u{fffd}")
    expect run_command(write_new) == CommandResult { stdout: "en: 2 screens, no previous pack\n" }
  })
}
