// How the previous packs steer the split.
import server/scenarios { CommandResult, run_command, write_file }
import ./fixtures {
  Words, contents_of, expect_failure, expect_report, replace_old, with_example, write_menu,
  write_new, write_previous, write_words,
}

test "each language is steered by its own previous pack, as far as it fits" with scenarios {
  with_example(() => {
    write_previous("en", "1=balance 2=send_money 98>1, 3=buy_airtime 4=change_pin 0>0")
    write_previous("fr", "1=balance 98>1, 2=send_money 3=buy_airtime 4=change_pin 0>0")
    languages = ["en", "fr", "sw"]
    write_menu("1=balance 2=send_money 3=buy_airtime 4=change_pin", [], languages, screen_bytes: 50)
    write_words("en", Words {
      titles: "home=Bank",
      labels: "balance=Balance, send_money=Send, buy_airtime=Airtime, change_pin=PIN",
    })

    write_words("fr", Words {
      more: "Suite",
      back: "Retour",
      titles: "home=Banque",
      labels: "balance=Solde, send_money=Envoyer, buy_airtime=Recharger, change_pin=Code secret",
    })

    write_words("sw", Words {
      more: "Zaidi",
      back: "Rudi",
      titles: "home=Benki",
      labels: "balance=Salio, send_money=Tuma, buy_airtime=Muda, change_pin=Siri",
    })

    report = """
      en: 2 screens, 4 of 4 routes kept
      fr: 2 screens, 3 of 4 routes kept
        changed: 98*2 reached send_money, and now has a wrong key; send_money is at 2
      sw: 1 screen, no previous pack

      """
    expect_report(report, languages)
  })
}

test "a menu stays for the routes below it, and the next run changes nothing" with scenarios {
  with_example(() => {
    write_previous(
      "en",
      "1=balance 98>1, 2>2 3=buy_airtime 4=change_pin 0>0, 1=pay_power 2=pay_water 3=pay_tv 0>1",
    )

    write_menu(
      "1=balance 2>bills(1=pay_power 2=pay_water 3=pay_tv) 3=buy_airtime 4=change_pin",
      screen_bytes: 50,
    )

    write_words("en", Words {
      titles: "home=Bank, bills=Bills",
      labels: "balance=Balance, bills=Pay your bills, pay_power=Power, pay_water=Water, "
        + "pay_tv=TV, buy_airtime=Buy more airtime, change_pin=Change PIN",
    })

    expect_report("""
      en: 4 screens, 4 of 6 routes kept
        changed: 98*3 reached buy_airtime, and now has a wrong key; buy_airtime is at 98*98*3
        changed: 98*4 reached change_pin, and now has a wrong key; change_pin is at 98*98*4

      """)

    expect run_command("menu.json words --out newer --previous new")
      == CommandResult { stdout: "en: 4 screens, 6 of 6 routes kept\n" }
    expect contents_of("newer/en.pack") == contents_of("new/en.pack")
  })
}

test "a menu below one that's split afresh still keeps the most routes" with scenarios {
  with_example(() => {
    write_previous("en", "1>1 98>3, 1=pay_power 98>2 0>0, 2=pay_water 3=pay_tv 0>1, 2=balance 0>0")

    choices = "1>bills(1=pay_power 2=pay_water 3=pay_tv) 2=balance"
    pins = `"pins": { "1*2": "pay_water" }`
    write_menu(choices, [pins, `"resplit": ["bills", "pay_tv"]`])
    expect_failure(write_new, 1, `refused: menu.json: resplit names "pay_tv", which isn't a menu`)

    write_menu(choices, [pins, `"resplit": ["home"]`])
    expect_report("""
      en: 3 screens, 2 of 4 routes kept
        changed: 1*98*2 reached pay_water, and now has a wrong key; pay_water is at 1*2
        changed: 98*2 reached balance, and now has a wrong key; balance is at 2

      """)
  })
}

test "a menu that can't be split is refused before its previous pack is read" with scenarios {
  with_example(() => {
    write_file("old/en.pack", "MPK1 and no more")
    write_menu("1=balance 2=send_money 3>bills(1=pay_power 2=pay_water 3=pay_tv)", [
      `"pins": { "98*1": "balance" }`,
    ])

    expect_failure(
      replace_old,
      1,
      "refused: en: menu home can't be split to fit 120 bytes and keep its pins: 98*1",
    )
  })
}
