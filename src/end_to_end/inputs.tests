// What the menu file and the translations may have, and how a mistake in them is refused.
import json
import server/scenarios { CommandResult, remove_file, run_command, write_file }
import ../pack { Choice, Pack, Screen }
import ./fixtures {
  Words, contents_of, expect_failure, replace_in, replace_old, with_example, write_menu, write_new,
  write_words,
}

test "a wrong menu file is refused" with scenarios {
  with_example(() => {
    replace_in("menu.json", `"key": "5"`, `"key": "1"`)
    expect_failure(write_new, 1, "refused: menu.json: menu home uses key 1 twice")
  })
}

test "a pin that appears twice is named" with scenarios {
  with_example(() => {
    replace_in("menu.json", `"3*2"`, `"3*2": "pay_rent", "3*2"`)
    expect_failure(write_new, 1, `refused: menu.json: "pins.3*2": appears twice`)
  })
}

test "any action that a previous pack can hold can be kept and pinned" (action: Text)
    with scenarios {
  choices = [Choice { key: "1", label: [], jump: :action(action) }]
  previous = Pack { language: "en", screen_bytes: 99, screens: [Screen { title: [], choices }] }
  with_example(() => {
    write_file("old/en.pack", previous.encode())
    write_menu("1=NAME", [`"pins": { "1": "NAME" }`])
    write_words("en", Words { labels: "NAME=Pay" })
    for path in ["menu.json", "words/en.json"] { replace_in(path, `"NAME"`, json.quote(action)) }

    expect run_command(replace_old)
      == CommandResult { stdout: "en: 1 screen, 1 of 1 routes kept\n" }
  })
}

test "if the last language is refused, no pack is written" with scenarios {
  with_example(() => {
    replace_in("words/sw.json", "pay_rent", "rent")
    expect_failure(write_new, 1, "refused: sw: the label of pay_rent is missing")
    remove_file("words/sw.json")
    expect_failure(write_new, 2, `"words/sw.json": no such file or folder`)
  })
}

test "a translation that pushes a pinned choice off its screen is refused" with scenarios {
  with_example(() => {
    // With 61 bytes in this label, the home screen takes exactly 120 as far as key 3.
    replace_in("words/sw.json", "Tuma pesa", "a".repeat(61))
    expect run_command("menu.json words --out full").exit_code == 0

    replace_in("words/sw.json", "a".repeat(61), "a".repeat(62))
    expect_failure(
      write_new,
      1,
      "refused: sw: menu home can't be split to fit 120 bytes and keep its pins: 1, 3*98*4",
    )
  })
}

test "two choices of one menu can't look alike, even on different screens" with scenarios {
  with_example(() => {
    replace_in("words/sw.json", "Kodi ya nyumba", "Maji")
    expect_failure(
      write_new,
      1,
      "refused: sw: pay_water and pay_rent have the same label in menu bills",
    )
  })
}

test "a title or a label that nothing uses stops nothing" with scenarios {
  with_example(() => {
    plain = run_command("menu.json words --out old")
    leftovers = `"old_offer": null, "old_count": 5, "old_party": "Party \ud83c",`
      + `"old_send": "Send money", "balance"`
    replace_in("words/en.json", `"balance"`, leftovers)
    replace_in("words/en.json", `"home"`, `"offers": null, "home"`)

    expect run_command(write_new) == plain and plain.exit_code == 0
    expect contents_of("new/en.pack") == contents_of("old/en.pack")
  })
}

test "a null label that's used is named" with scenarios {
  with_example(() => {
    replace_in("words/en.json", `"Water"`, "null")
    expect_failure(write_new, 1, "refused: en: the label of pay_water isn't text")
  })
}

test "a label that fits on no screen beside the longest name is named" with scenarios {
  with_example(() => {
    write_menu(
      "1=balance 2=send_money 3=buy_airtime",
      [`"values": { "name": 20 }`],
      screen_bytes: 51,
    )
    write_words("en", Words {
      titles: `home=Hello {name}`,
      labels: "balance=Balance, send_money=Send money to them, buy_airtime=Topup",
    })

    expect_failure(
      write_new,
      1,
      "refused: en: menu home can't be split to fit 51 bytes: a screen with only send_money takes 62",
    )
  })
}

test "a blank label of More is refused, even if no screen would show it" with scenarios {
  with_example(() => {
    write_menu("1=send_money 2>bills(1=balance)")
    write_words("en", Words { more: " " })
    expect_failure(write_new, 1, "refused: en: the label of More is blank")
  })
}
