// Keys that now start another action refuse the packs, unless `reassigned` accepts them.
import server/scenarios
import ./fixtures {
  expect_failure, expect_report, expect_wrong_action, replace_in, replace_old, run_without_writing,
  with_example, write_menu, write_previous,
}

const swapped = "1=send_money 2=buy_airtime 3=balance 10=send_money"

test "a wrong action is refused after the whole report, even if it's pinned" with scenarios {
  with_example(() => {
    write_previous("en", "1=balance 10=buy_airtime")
    write_previous("sw", "1=balance 2=send_money 3=balance")
    write_menu(
      swapped,
      [`"pins": { "2": "buy_airtime" }`, `"reassigned": { "1": "send_money", "2": "balance" }`],
      languages: ["en", "sw"],
    )

    expect_wrong_action("""
      en: 1 screen, 0 of 2 routes kept
        accepted: 1 reached balance, and now reaches send_money; balance is at 3
        WRONG ACTION: 10 reached buy_airtime, and now reaches send_money; buy_airtime is at 2
        new: 1 reaches send_money
        new: 10 reaches send_money
      sw: 1 screen, 1 of 3 routes kept
        accepted: 1 reached balance, and now reaches send_money; balance is at 3
        WRONG ACTION: 2 reached send_money, and now reaches buy_airtime; send_money is at 1
        new: 2 reaches buy_airtime

      """)
  })
}

test "every other refusal comes before a wrong action, and consent retires nothing" with scenarios {
  with_example(() => {
    write_previous("en", "1=balance 2=buy_airtime 10=send_money")
    write_previous("sw", "2=pay_rent")
    write_menu(swapped, [`"reassigned": { "2": "buy_airtime" }`], languages: ["en", "sw"])
    if each(false, true) {
      replace_in("menu.json", `, "sw"]`, `], "retired_languages": ["sw"]`)
    }

    expect_failure(
      replace_old,
      1,
      "refused: sw: these actions are gone, and aren't listed as retired: pay_rent",
    )

    // Only the first language now has a wrong action.
    replace_in("menu.json", `"reassigned"`, `"retired": ["pay_rent"], "reassigned"`)
    refused = run_without_writing(replace_old)
    expect refused.exit_code == 1 and refused.stderr.contains("reassigned")
    expect refused.stdout.count("WRONG ACTION") == 1 and refused.stdout.contains("\nsw: ")
  })
}

test "accepted routes, ways back and help screens refuse nothing" with scenarios {
  with_example(() => {
    write_previous(
      "en",
      "1>1 2>3 5>4, 1=take_loan 2=loan_rates 3>2 0>0, 0>1, 1=pay_water 9>0 0>0, 0>0",
    )

    write_menu("1=send_money 2>bills(1=pay_water 9=pay_rent) 4=take_loan 5=balance", [
      `"retired": ["loan_rates"]`,
      `"reassigned": { "1": "send_money", "2*9": "pay_rent", "5": "balance", "7*98*0": "nothing" }`,
    ])

    expect_report("""
      en: 2 screens, 1 of 3 routes kept
        accepted: 1*1 reached take_loan, and now reaches send_money; take_loan is at 4
        accepted: 1*2 reached loan_rates, and now reaches send_money; loan_rates is gone
        accepted: 2*9 went back to the first screen, and now reaches pay_rent
        accepted: 1*3 opened a screen, and now reaches send_money
        accepted: 5 opened a screen, and now reaches balance
        new: 1 reaches send_money
        new: 5 reaches balance
        new: 2*9 reaches pay_rent

      """)
  })
}

test "a help screen whose key now starts an action is refused" with scenarios {
  with_example(() => {
    write_previous("en", "1=balance 5>1 6>2, 0>0, 0>0")
    write_menu("1=balance 5=send_money")
    expect_wrong_action("""
      en: 1 screen, 1 of 1 routes kept
        WRONG ACTION: 5 opened a screen, and now reaches send_money
        new: 5 reaches send_money

      """)
  })
}
