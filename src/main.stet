// menupacks MENU TRANSLATIONS --out FOLDER [--previous FOLDER]
//
// Writes a menu pack for each language, or else none, and reports how their routes have changed.
import cli
import file_trees
import io
import system
import ./failure { Failure, read_input }
import ./menus
import ./output { print_report, save }
import ./previous_packs
import ./release { is_full_set, prepare }
import ./retirement { keeps_languages }
import ./review { are_reviewed }

// Only `save` writes files, and it takes only packs that have been approved.
claim never uses files except [files.read, save]

// It's called once, with a pack for each language that the menu file lists.
claim before save(_, packs, _) {
  not save called and last menus.parse returned tree and is_full_set(packs, tree)
}

// Writes the menus for basic phones, as a pack for each language.
data Options {
  menu: cli.File,          // the menu tree, in JSON
  translations: cli.File,  // a folder with a LANGUAGE.json for each language
  out: cli.File,           // a new folder, which gets a LANGUAGE.pack for each language
  previous: cli.File?,     // the folder of packs that customers use now, to compare routes with
}

Options is cli.Cli {
  menu as "MENU",
  translations as "TRANSLATIONS",
  out as "--out FOLDER",
  previous as "--previous FOLDER"
}

fn run(options: Options) {
  claim if succeeds { save returned _ }

  // If there are previous packs, the new ones are saved only after a review against them, which
  // found no wrong action that the bank hasn't accepted.
  claim before save(_, packs, _) {
    options.previous is none
      or last previous_packs.read_packs returned previous
        and last prepare returned prepared
        and are_reviewed(packs, previous, prepared.1)
        and not prepared.1.has_wrong_action
  }

  // No language, and none of its actions, goes unless the menu file retires it.
  claim before save(_, _, _) {
    options.previous is none
      or last previous_packs.read_packs returned previous
        and last menus.parse returned tree
        and keeps_languages(tree, previous)
  }

  // However the run ends, no pack is written until all of that review's report has been printed.
  claim before file_trees.TreeWriter.add_file(_, _, _, _) {
    last prepare returned prepared and io.printed() == prepared.1.text.bytes
  }

  // A run that succeeds has printed nothing else.
  claim if succeeds {
    last prepare returned prepared and io.printed() == prepared.1.text.bytes
  }

  source = read_input(options.menu.path())
  tree = menus.parse(source) catch e { fail Failure.refused("{options.menu}: {e.reason}") }

  previous = if options.previous is some(folder) {
    previous_packs.read_packs(folder.path())
  } else {
    Map<Text, List<u8>>()
  }

  (packs, report) = prepare(tree, options.translations.path(), previous)
  if report.has_wrong_action {
    print_report(report.text)
    fail Failure.refused(
      "the keys marked WRONG ACTION now start another action; "
        + "if that's meant, list them in reassigned"
    )
  }

  save(options.out.path(), packs, report.text)
}

fn main() -> u8 {
  options = cli.read<Options>("menupacks", reject_repeats: true) catch e { return cli.report(e) }
  run(options) catch e {
    return match e {
      :refused(message) => io.report(1, "menupacks: refused: {system.unquoted_line(message)}")
      :unreadable(message) => io.report(2, "menupacks: {system.unquoted_line(message)}")
      :unwritten(message) => io.report(3, "menupacks: {system.unquoted_line(message)}")
    }
  }

  0
}
