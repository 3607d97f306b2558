// What the report says of each language's routes and ways back.
import server/scenarios { CommandResult, run_command, write_file }
import ./fixtures {
  contents_of, expect_report, expect_wrong_action, replace_in, replace_old, with_example,
  write_menu, write_previous,
}

const bills = "1=balance 2=send_money 3>bills(1=pay_power 2=pay_water 3=pay_tv)"

// On the second page of bills, Back leads home.
const paged_bills = "1=balance 2=send_money 3>1, 1=pay_power 2=pay_water 98>2 0>0, 3=pay_tv 0>0"

test "each language's routes are compared with its own previous pack" with scenarios {
  with_example(() => {
    expect run_command("menu.json words --out old").exit_code == 0
    replace_in("menu.json", `"sw"]`, `"de"], "retired_languages": ["sw", "zu copy"]`)
    write_file("words/de.json", contents_of("words/en.json"))
    write_previous("zu copy", "9=pay_rent")
    replace_in("words/fr.json", "Changer le code secret", "Code")
    expect run_command(replace_old).stdout == """
      en: 3 screens, 10 of 10 routes kept
      fr: 4 screens, 10 of 10 routes kept
      de: 3 screens, no previous pack
      sw: dropped, with all of its routes
      zu copy: dropped, with all of its routes

      """

    replace_in("menu.json", `"values"`, `"resplit": ["home"], "values"`)
    expect run_command("menu.json words --out afresh --previous old").stdout == """
      en: 3 screens, 10 of 10 routes kept
      fr: 3 screens, 9 of 10 routes kept
        changed: 98*6 reached change_pin, and now has a wrong key; change_pin is at 6
      de: 3 screens, no previous pack
      sw: dropped, with all of its routes
      zu copy: dropped, with all of its routes

      """
  })
}

test "a Back that now leads to another screen is reported" with scenarios {
  with_example(() => {
    write_previous("en", paged_bills)
    write_menu(bills, if each(false, true) { [`"pins": { "3*98*3": "pay_tv" }`] } else { [] })
    expect_report("""
      en: 3 screens, 5 of 5 routes kept
        changed: 3*98*0 went back to the first screen, and now stops at another menu

      """)
  })
}

test "nothing is said of the ways back from a screen that's gone" with scenarios {
  with_example(() => {
    write_previous("en", paged_bills)
    write_menu(bills, [each(`"pins": { "3*3": "pay_tv" }`, `"resplit": ["bills"]`)])
    expect_report("""
      en: 2 screens, 4 of 5 routes kept
        changed: 3*98*3 reached pay_tv, and now has a wrong key; pay_tv is at 3*3

      """)
  })
}

test "changed ways back come between the changed routes and the new ones" with scenarios {
  with_example(() => {
    write_previous("en", "1=balance 2>1, 1=pay_water 2>2 9>0 0>0, 1=pay_tv 8>1 00>0 0>1")
    write_menu("3=balance 2>bills(1=pay_water 2>tv(1=pay_tv) 9=pay_rent)")
    expect_wrong_action("""
      en: 3 screens, 2 of 3 routes kept
        changed: 1 reached balance, and now has a wrong key; balance is at 3
        WRONG ACTION: 2*9 went back to the first screen, and now reaches pay_rent
        changed: 2*2*8 went back to 2, and now has a wrong key
        changed: 2*2*00 went back to the first screen, and now has a wrong key
        new: 2*9 reaches pay_rent

      """)
  })
}

test "a key that one release frees may get a new action in the next" with scenarios {
  with_example(() => {
    write_previous("en", "1>1 2=balance 4=cheque_book, 1=send_money 0>0")
    write_menu("1=send_money 2>bills(1=balance)", [`"retired": ["cheque_book"]`])
    expect_report("""
      en: 2 screens, 0 of 3 routes kept
        changed: 2 reached balance, and now stops at a menu; balance is at 2*1
        changed: 4 reached cheque_book, and now has a wrong key; cheque_book is gone
        changed: 1*1 reached send_money, and now reaches it before the last key; send_money is at 1

      """)

    // Nothing is said of the new route to balance, or of a retired action that's still offered.
    write_menu("1=send_money 2>bills(1=balance) 4=take_loan 5=balance", [
      `"retired": ["send_money"]`,
    ])
    expect run_command("menu.json words --out newer --previous new")
      == CommandResult { stdout: "en: 2 screens, 2 of 2 routes kept\n  new: 4 reaches take_loan\n" }
  })
}
