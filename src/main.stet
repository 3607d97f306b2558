// menupacks MENU TRANSLATIONS --out FOLDER [--previous FOLDER]
//
// Writes a menu pack for each language, or else none, and reports how their routes have changed.
import cli
import error
import file_trees
import io
import system
import ./comparison
import ./failure { Failure, read_input }
import ./layout
import ./menus { Name, Tree }
import ./pack { Pack }
import ./rehearsal
import ./report { compared_part, details, dropped_part, new_language_part }
import ./retirement { keeps_languages }
import ./rules { Approved }
import ./translations
import ./walker { Route, Survey, Walker }
import ./wrong_actions { has_wrong_action }
import ./previous_packs

// Only `save` writes files, and it takes only packs that have been approved.
claim never uses files except [files.read, save]

// It's called once, with a pack for each language that the menu file lists.
claim before save(_, packs, _) {
  not save called and last menus.parse returned tree and is_full_set(packs, tree)
}

// Writes the menus for basic phones, as a pack for each language.
data Options {
  menu: cli.File,          // the menu tree, in JSON
  translations: cli.File,  // a folder with a LANGUAGE.json for each language
  out: cli.File,           // a new folder, which gets a LANGUAGE.pack for each language
  previous: cli.File?,     // the folder of packs that customers use now, to compare routes with
}

Options is cli.Cli {
  menu as "MENU",
  translations as "TRANSLATIONS",
  out as "--out FOLDER",
  previous as "--previous FOLDER"
}

// What was found by comparing packs. `has_wrong_action` says that a line of it needs consent.
data Report { text: Text, has_wrong_action: Bool = false }

// Returns the language's pack, and the survey of the previous one that steered it.
fn build(tree: Tree, language: Name, folder: Path, previous: [u8]?) -> (Approved, Survey?) {
  claim if succeeds {
    result.0.pack.language == language and identical(result.0.tree, tree)
  }

  claim if succeeds {
    last translations.parse returned words and identical(result.0.words, words)
  }

  source = read_input("{folder}/{language}.json")
  words = translations.parse(source, tree) catch e {
    fail Failure.refused("{language}: {e.reason}")
  }

  outline = layout.measure(tree, words) catch e { fail Failure.refused("{language}: {e.reason}") }

  survey = previous.map(old_bytes => previous_packs.survey_pack(language, old_bytes))
  known: [Route] = if survey is some(found) { found.routes } else { [] }
  candidate = layout.lay_out(tree, language, words, outline, known)
  (rehearsal.rehearse(candidate, tree, words), survey)
}

// Whether the pack was compared with this previous one, which is in the same language, lost no
// action that isn't retired, and has all of its changes in the report, which says so if one of them
// is a wrong action that the bank hasn't accepted.
spec fn is_reviewed(built: Pack, previous: [u8], tree: Tree, report: Report) -> Bool {
  any Walker.survey(old_bytes) returned survey {
    old_bytes == previous
      and survey.language == built.language
      and is_compared(built, survey, tree, report)
  }
}

spec fn is_compared(built: Pack, survey: Survey, tree: Tree, report: Report) -> Bool {
  any comparison.compare(before, next) returned found {
    before == survey
      and next == built
      and found.keeps_actions(tree.retired)
      and report.text.contains(details(found, tree.reassigned))
      and (report.has_wrong_action or wrong_actions.are_accepted(found, tree.reassigned.entries))
  }
}

spec fn are_reviewed(packs: [Approved], previous: Map<Text, List<u8>>, report: Report) -> Bool {
  every each in packs {
    if previous.get(each.pack.language) is some(old_bytes) {
      is_reviewed(each.pack, old_bytes, each.tree, report)
    }
  }
}

// Compares a pack with the previous one, and returns its part of the report.
fn review(built: Pack, previous: Survey?, tree: Tree) -> Report {
  claim if succeeds and previous is some(survey) { is_compared(built, survey, tree, result) }

  survey = previous else return Report { text: new_language_part(built) }
  found = comparison.compare(survey, built) catch e {
    panic("the walker can't read a new pack: {e.reason}")
  }

  retirement.check_actions(built.language, found, tree)
  text = compared_part(built, found, tree.reassigned)
  Report { text, has_wrong_action: has_wrong_action(found, tree.reassigned) }
}

fn print_report(report: Str) {
  io.write_stdout(report) catch e {
    fail Failure.unwritten("the report can't be printed, so no packs were written: {e}")
  }
}

// The folder appears whole or not at all, and never takes the place of another. The report is
// printed once the folder's name is known to be free, and before any pack is written.
fn save(out: Path, packs: [Approved], report: Str) {
  claim never uses files except [file_trees.save_tree_with, file_trees.TreeWriter.add_file]
  claim before file_trees.save_tree_with(to, given, _) { to == out and not given.replace_target }
  claim if succeeds {
    every each in packs {
      any file_trees.TreeWriter.add_file(_, name, _, _) returned _ {
        name == "{each.pack.language}.pack"
      }
    }
  }

  options = system.TreeOptions { max_total_bytes: Size.largest(), mode: 0o666 }
  file_trees.save_tree_with(out, options, (edit folder) => {
    print_report(report)
    for each in packs {
      folder.add_file("{each.pack.language}.pack", fill: add => add(each.pack.encode()))
    }
  }) catch error.Error(e) {
    fail Failure.unwritten(e.operator_message())
  }
}

// Whether these are one pack for each of the tree's languages, each approved for that tree.
spec fn is_full_set(packs: [Approved], tree: Tree) -> Bool {
  packs.size == tree.languages.size and every at, each in packs {
    each.pack.language == tree.languages[at] and identical(each.tree, tree)
  }
}

// Builds each language's pack, and returns them with the report.
fn prepare(tree: Tree, folder: Path, previous: Map<Text, List<u8>>) -> (List<Approved>, Report) {
  claim if succeeds { is_full_set(result.0, tree) }
  claim if succeeds { are_reviewed(result.0, previous, result.1) }
  claim if succeeds { keeps_languages(tree, previous) }

  // A language that had a pack, and gets none, is named.
  claim if succeeds {
    every language, _ in previous {
      tree.languages.any(listed => listed[..] == language)
        or result.1.text.contains(dropped_part(language))
    }
  }

  var packs = List<Approved>(), report = Report { text: "" }
  for language in tree.languages {
    (built, survey) = build(tree, language, folder, previous.get(language))
    reviewed = review(built.pack, survey, tree)
    report.text.add(reviewed.text)
    if reviewed.has_wrong_action { report.has_wrong_action = true }
    packs.push(built)
  }

  for language, old_bytes in previous {
    if not tree.languages.any(listed => listed[..] == language) {
      retirement.check_language(language, old_bytes, tree)
      report.text.add(dropped_part(language))
    }
  }

  (packs, report)
}

fn run(options: Options) {
  claim if succeeds { save returned _ }

  // If there are previous packs, the new ones are saved only after a review against them, which
  // found no wrong action that the bank hasn't accepted.
  claim before save(_, packs, _) {
    options.previous is none
      or last previous_packs.read_packs returned previous
        and last prepare returned prepared
        and are_reviewed(packs, previous, prepared.1)
        and not prepared.1.has_wrong_action
  }

  // No language, and none of its actions, goes unless the menu file retires it.
  claim before save(_, _, _) {
    options.previous is none
      or last previous_packs.read_packs returned previous
        and last menus.parse returned tree
        and keeps_languages(tree, previous)
  }

  // However the run ends, no pack is written until all of that review's report has been printed.
  claim before file_trees.TreeWriter.add_file(_, _, _, _) {
    last prepare returned prepared and io.printed() == prepared.1.text.bytes
  }

  // A run that succeeds has printed nothing else.
  claim if succeeds {
    last prepare returned prepared and io.printed() == prepared.1.text.bytes
  }

  source = read_input(options.menu.path())
  tree = menus.parse(source) catch e { fail Failure.refused("{options.menu}: {e.reason}") }

  previous = if options.previous is some(folder) {
    previous_packs.read_packs(folder.path())
  } else {
    Map<Text, List<u8>>()
  }

  (packs, report) = prepare(tree, options.translations.path(), previous)
  if report.has_wrong_action {
    print_report(report.text)
    fail Failure.refused(
      "the keys marked WRONG ACTION now start another action; "
        + "if that's meant, list them in reassigned"
    )
  }

  save(options.out.path(), packs, report.text)
}

fn main() -> u8 {
  options = cli.read<Options>("menupacks", reject_repeats: true) catch e { return cli.report(e) }
  run(options) catch e {
    return match e {
      :refused(message) => io.report(1, "menupacks: refused: {system.unquoted_line(message)}")
      :unreadable(message) => io.report(2, "menupacks: {system.unquoted_line(message)}")
      :unwritten(message) => io.report(3, "menupacks: {system.unquoted_line(message)}")
    }
  }

  0
}
