// The packs are saved together or not at all, and nothing else is touched.
import server/scenarios { check_all_or_nothing, check_concurrent, run_command, write_file }
import ./fixtures { contents_of, expect_failure, replace_in, replace_old, with_example, write_new }

test "a folder that's already there is left alone" with scenarios {
  with_example(() => expect_failure("menu.json words --out words", 3, "words: it already exists"))
}

test "the previous folder is never written to" with scenarios {
  with_example(() => {
    expect run_command("menu.json words --out old").exit_code == 0
    before = contents_of("old/fr.pack")
    replace_in("words/fr.json", "Solde", "Mon solde")
    expect_failure("menu.json words --previous old --out old", 3, "old: it already exists")
    expect run_command(replace_old).exit_code == 0
    expect contents_of("old/fr.pack") == before and contents_of("new/fr.pack") != before
  })
}

test "whatever fails, all of the packs are written or none" with scenarios {
  set_time_limit(120s)
  with_example(() => check_all_or_nothing(write_new))
}

test "two runs at once don't mix their packs" with scenarios {
  with_example(() => {
    write_file("narrow.json", contents_of("menu.json").replace("120", "110"))
    check_concurrent(write_new, "narrow.json words --out new", busy: ["in progress"])
  })
}
