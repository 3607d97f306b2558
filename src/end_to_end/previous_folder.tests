// Which files of the previous folder are packs, and which of them stop the run.
import server/scenarios { main_host, write_file }
import ../helpers { packed }
import ./fixtures {
  expect_failure, expect_report, replace_in, replace_old, with_example, write_menu, write_new,
  write_previous,
}

fn misnamed(name: Str) -> Text {
  "the previous {name} is a pack, but isn't named LANGUAGE.pack"
}

test "previous packs that can't be compared stop the run" with scenarios {
  with_example(() => {
    expect_failure(replace_old, 2, `"old": no such file or folder`)
    expect_failure("{write_new} --previous words", 2, "the previous folder has no packs")
    write_file("old/sw.pack", "MPK1 and no more")
    expect_failure(replace_old, 2, "the previous sw.pack can't be read: its checksum is wrong")
  })
}

test "a retired language's pack is read like any other" with scenarios {
  with_example(() => {
    write_file("old/sw.pack", "MPK1 and no more")
    write_menu("1=balance", [`"retired_languages": ["sw"]`])
    expect_failure(replace_old, 2, "the previous sw.pack can't be read: its checksum is wrong")
  })
}

test "an English pack that's copied to fr.pack stops the run" with scenarios {
  with_example(() => {
    write_previous("en", "1=balance")
    write_file("old/fr.pack", packed("1=balance", "en").encode())
    match each("listed", "retired", "neither") {
      "listed" => write_menu("1=balance", languages: ["en", "fr"])
      "retired" => write_menu("1=balance", [`"retired_languages": ["fr"]`])
      else => write_menu("1=balance")
    }

    expect_failure(
      replace_old,
      2,
      `the previous fr.pack isn't named for the language inside it, which is "en"`,
    )
  })
}

test "the language inside a previous pack has to be exactly its file's name" with scenarios {
  with_example(() => {
    inside = each("EN", "en-KE", "en ", "en.pack", "")
    write_file("old/en.pack", packed("1=balance", inside).encode())
    expect_failure(
      replace_old,
      2,
      "the previous en.pack isn't named for the language inside it, which is \"{inside}\"",
    )
  })
}

test "a previous pack whose name doesn't end in .pack stops the run" with scenarios {
  with_example(() => {
    name = each("sw.PACK", "sw.pak", "sw", "swahili", "sw.pack.bak")
    write_previous("en", "1=buy_airtime 2=send_money")
    write_file("old/{name}", packed("1=send_money 2=buy_airtime", "sw").encode())
    write_menu("1=buy_airtime 2=send_money", languages: each("en sw", "en").words().list())
    expect_failure(replace_old, 2, misnamed(name))
  })
}

test "a file in the previous folder is a pack just if it begins with MPK1" with scenarios {
  with_example(() => {
    name = each(".sw", "notes.txt", "en.pack~", "sw.pack ", "pack", "ሰ")
    contents = each("MPK1", "MPK1 and no more", "", "MPK", "MPK2", "mpk1", " MPK1")
    write_previous("en", "1=balance")
    write_file("old/{name}", contents)
    write_file("old/archive/sw.pack", packed("1=send_money", "sw").encode())
    write_menu("1=balance")
    if contents.starts_with("MPK1") {
      expect_failure(replace_old, 2, misnamed(name))
    } else {
      expect_report("en: 1 screen, 1 of 1 routes kept\n")
    }
  })
}

test "a file in the previous folder that can't be read stops the run" with scenarios {
  with_example(() => {
    write_previous("en", "1=balance")
    write_file("old/notes.txt", "Released in December.")
    main_host().edit_disk(disk => { disk.denied = ["old/notes.txt"] })
    write_menu("1=balance")
    expect_failure(replace_old, 2, `"old/notes.txt": access is denied`)
  })
}

test "a previous pack with one changed letter stops the run" with scenarios {
  with_example(() => {
    write_previous("en", "1>1 2=balance 4=cheque_book, 1=send_money 0>0")
    replace_in("old/en.pack", "balance", "balanse")
    write_menu("1=send_money 2>bills(1=balance)", [`"retired": ["cheque_book"]`])
    expect_failure(replace_old, 2, "the previous en.pack can't be read: its checksum is wrong")
  })
}
