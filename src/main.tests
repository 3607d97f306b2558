// The command line. The tests of each other subject of a whole run are in end_to_end/.
import server/scenarios { CommandResult, run_command, write_file }
import ./end_to_end/fixtures {
  contents_of, run_without_writing, with_example, write_menu, write_new, write_previous,
}
import ./helpers { packed }
import ./walker { Walker }

test "each language gets a pack that the old walker can play" with scenarios {
  with_example(() => {
    expect run_command(write_new) == CommandResult {
      stdout: "en: 3 screens, no previous pack\nfr: 4 screens, no previous pack\n"
        + "sw: 3 screens, no previous pack\n",
    }

    for language in ["en", "fr", "sw"] {
      expect Walker.walk(contents_of("new/{language}.pack"), [["3", "2"], ["3", "98", "4"]])
        == [:action("pay_water"), :action("pay_television")]
    }
  })
}

test "an option that's given twice is a wrong command line" with scenarios {
  with_example(() => {
    write_previous("en", "1=send_money 2=balance")
    write_file("french/fr.pack", packed("1=balance", "fr").encode())
    write_menu("1=balance 2=send_money 3>bills(1=pay_power 2=pay_water 3=pay_tv)", languages: [
      "en", "fr",
    ])

    (options, repeated) = each(
      ("--out new --previous old --previous french", "--previous"),
      ("--previous=french --out new --previous french", "--previous"),
      ("--out other --out new", "--out"),
      ("--out new --out=new", "--out"),
    )

    ran = run_without_writing("menu.json words {options}")
    expect ran.exit_code == 2 and ran.stdout == ""
    expect ran.stderr.contains("{repeated} was given twice")
  })
}
