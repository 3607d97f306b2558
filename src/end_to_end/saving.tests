// The packs are saved together or not at all, and nothing else is touched.
import server/scenarios {
  CommandResult, check_all_or_nothing, check_concurrent, run_command, write_file,
}
import ./fixtures {
  Words, contents_of, expect_failure, replace_in, replace_old, with_example, write_menu, write_new,
  write_words,
}

test "a folder that's already there is left alone" with scenarios {
  with_example(() => expect_failure("menu.json words --out words", 3, "words: it already exists"))
}

test "the previous folder is never written to" with scenarios {
  with_example(() => {
    expect run_command("menu.json words --out old").exit_code == 0
    before = contents_of("old/fr.pack")
    replace_in("words/fr.json", "Solde", "Mon solde")
    expect_failure("menu.json words --previous old --out old", 3, "old: it already exists")
    expect run_command(replace_old).exit_code == 0
    expect contents_of("old/fr.pack") == before and contents_of("new/fr.pack") != before
  })
}

test "whatever fails, all of the packs are written or none" with scenarios {
  set_time_limit(120s)
  with_example(() => check_all_or_nothing(write_new))
}

test "two runs at once don't mix their packs" with scenarios {
  with_example(() => {
    write_file("narrow.json", contents_of("menu.json").replace("120", "110"))
    check_concurrent(write_new, "narrow.json words --out new", busy: ["in progress"])
  })
}

test "only a language whose words need it is split, and a second run is refused" with scenarios {
  with_example(() => {
    write_menu(
      "1=balance 2=send_money 3=buy_airtime",
      [`"values": { "name": 20 }`],
      languages: ["en", "fr"],
      screen_bytes: 51,
    )

    write_words("en", Words {
      titles: `home=Hello {name}`,
      labels: "balance=Balance, send_money=Send, buy_airtime=Topup",
    })

    write_words("fr", Words {
      more: "Suite",
      back: "Retour",
      titles: `home=Salut {name}`,
      labels: "balance=Solde, send_money=Envoi, buy_airtime=Crédit",
    })

    expect run_command(write_new) == CommandResult {
      stdout: "en: 1 screen, no previous pack\nfr: 2 screens, no previous pack\n",
    }

    expect_failure(write_new, 3, "new: it already exists")
  })
}
