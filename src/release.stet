// Prepares a release in memory: a pack for each language, and the report on the previous packs.
import ./failure { Failure, read_input }
import ./layout
import ./menus { Name, Tree }
import ./previous_packs
import ./rehearsal
import ./report { dropped_part }
import ./retirement { keeps_languages }
import ./review { Report, are_reviewed, review_pack }
import ./rules { Approved }
import ./translations
import ./walker { Route, Survey }

// Builds each language's pack, and returns them with the report.
pub fn prepare(
  tree: Tree,
  folder: Path,
  previous: Map<Text, List<u8>>,
) -> (List<Approved>, Report) {
  claim if succeeds { is_full_set(result.0, tree) }
  claim if succeeds { are_reviewed(result.0, previous, result.1) }
  claim if succeeds { keeps_languages(tree, previous) }

  // A language that had a pack, and gets none, is named.
  claim if succeeds {
    every language, _ in previous {
      tree.languages.any(listed => listed[..] == language)
        or result.1.text.contains(dropped_part(language))
    }
  }

  var packs = List<Approved>(), report = Report { text: "" }
  for language in tree.languages {
    (built, survey) = build(tree, language, folder, previous.get(language))
    reviewed = review_pack(built.pack, survey, tree)
    report.text.add(reviewed.text)
    if reviewed.has_wrong_action { report.has_wrong_action = true }
    packs.push(built)
  }

  for language, old_bytes in previous {
    if not tree.languages.any(listed => listed[..] == language) {
      retirement.check_language(language, old_bytes, tree)
      report.text.add(dropped_part(language))
    }
  }

  (packs, report)
}

// Returns the language's pack, and the survey of the previous one that steered it.
fn build(tree: Tree, language: Name, folder: Path, previous: [u8]?) -> (Approved, Survey?) {
  claim if succeeds {
    result.0.pack.language == language and identical(result.0.tree, tree)
  }

  claim if succeeds {
    last translations.parse returned words and identical(result.0.words, words)
  }

  source = read_input("{folder}/{language}.json")
  words = translations.parse(source, tree) catch e {
    fail Failure.refused("{language}: {e.reason}")
  }

  outline = layout.measure(tree, words) catch e { fail Failure.refused("{language}: {e.reason}") }

  survey = previous.map(old_bytes => previous_packs.survey_pack(language, old_bytes))
  known: [Route] = if survey is some(found) { found.routes } else { [] }
  candidate = layout.lay_out(tree, language, words, outline, known)
  (rehearsal.rehearse(candidate, tree, words), survey)
}

// Whether these are one pack for each of the tree's languages, each approved for that tree.
pub spec fn is_full_set(packs: [Approved], tree: Tree) -> Bool {
  packs.size == tree.languages.size and every at, each in packs {
    each.pack.language == tree.languages[at] and identical(each.tree, tree)
  }
}
