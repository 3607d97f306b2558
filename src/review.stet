// Reviews one new pack against its previous one: finds the changes, judges them and words them.
import ./comparison
import ./menus { Tree }
import ./pack { Pack }
import ./report { compared_part, details, new_language_part }
import ./retirement
import ./rules { Approved }
import ./walker { Survey, Walker }
import ./wrong_actions { has_wrong_action }

// What was found by comparing packs. `has_wrong_action` says that a line of it needs consent.
pub data Report { text: Text, has_wrong_action: Bool = false }

// Compares a pack with the previous one, and returns its part of the report.
pub fn review_pack(built: Pack, previous: Survey?, tree: Tree) -> Report {
  claim if succeeds and previous is some(survey) { is_compared(built, survey, tree, result) }

  survey = previous else return Report { text: new_language_part(built) }
  found = comparison.compare(survey, built) catch e {
    panic("the walker can't read a new pack: {e.reason}")
  }

  retirement.check_actions(built.language, found, tree)
  text = compared_part(built, found, tree.reassigned)
  Report { text, has_wrong_action: has_wrong_action(found, tree.reassigned) }
}

pub spec fn are_reviewed(packs: [Approved], previous: Map<Text, List<u8>>, report: Report) -> Bool {
  every each in packs {
    if previous.get(each.pack.language) is some(old_bytes) {
      is_reviewed(each.pack, old_bytes, each.tree, report)
    }
  }
}

// Whether the pack was compared with this previous one, which is in the same language, lost no
// action that isn't retired, and has all of its changes in the report, which says so if one of them
// is a wrong action that the bank hasn't accepted.
spec fn is_reviewed(built: Pack, previous: [u8], tree: Tree, report: Report) -> Bool {
  any Walker.survey(old_bytes) returned survey {
    old_bytes == previous
      and survey.language == built.language
      and is_compared(built, survey, tree, report)
  }
}

spec fn is_compared(built: Pack, survey: Survey, tree: Tree, report: Report) -> Bool {
  any comparison.compare(before, next) returned found {
    before == survey
      and next == built
      and found.keeps_actions(tree.retired)
      and report.text.contains(details(found, tree.reassigned))
      and (report.has_wrong_action or wrong_actions.are_accepted(found, tree.reassigned.entries))
  }
}
