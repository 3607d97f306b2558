// A language or an action of the previous packs goes only if the menu file retires it.
import server/scenarios { run_command }
import ./fixtures {
  expect_failure, expect_report, replace_in, replace_old, with_example, write_menu, write_previous,
}

test "an action of the previous packs may only go if it's retired" with scenarios {
  with_example(() => {
    expect run_command("menu.json words --out old").exit_code == 0
    replace_in("menu.json", `{ "key": "5", "action": "buy_airtime" },`, "")
    expect_failure(
      replace_old,
      1,
      "refused: en: these actions are gone, and aren't listed as retired: buy_airtime",
    )

    replace_in("menu.json", "order_cheques", "buy_airtime")
    expect run_command(replace_old).stdout.contains("buy_airtime is gone")
  })
}

test "a language of the previous packs may only go if it's retired" with scenarios {
  with_example(() => {
    write_previous("en", "1=balance")
    write_previous("sw", "1=balance")
    near_misses = [`"retired_languages": ["SW", "sw.pack"]`, `"retired": ["sw"]`]
    write_menu("1=balance", if each(false, true) { near_misses } else { [] })
    expect_failure(
      replace_old,
      1,
      "refused: sw: this language has a previous pack, but isn't in languages or retired_languages",
    )
  })
}

test "an action of a retired language may only go if it's retired too" with scenarios {
  with_example(() => {
    write_previous("en", "1=balance 4=cheque_book")
    renamed = `"retired_languages": ["en", "de"]`
    write_menu("1=balance", [renamed], languages: ["en-KE"])
    expect_failure(
      replace_old,
      1,
      "refused: en: these actions are gone, and aren't listed as retired: cheque_book",
    )

    write_menu("1=balance", [renamed, `"retired": ["cheque_book"]`], languages: ["en-KE"])
    expect_report(
      "en-KE: 1 screen, no previous pack\nen: dropped, with all of its routes\n",
      languages: ["en-KE"],
    )
  })
}
