// A language or an action of the previous packs goes only if the menu file retires it by name.
import ./comparison { Comparison }
import ./failure { Failure }
import ./menus { Tree }
import ./previous_packs
import ./walker { Walker }

// Refuses a new pack that can't reach an action of its previous one, unless that action is retired.
pub fn check_actions(language: Str, found: Comparison, tree: Tree) {
  claim if succeeds { found.keeps_actions(tree.retired) }

  lost = found.lost_actions(tree.retired)
  if not lost.is_empty() { fail lost_refusal(language, lost) }
}

// Refuses to drop a language, or any action that only its previous pack has, unless it's retired.
pub fn check_language(language: Text, previous: [u8], tree: Tree) {
  claim if succeeds { may_go(language, previous, tree) }

  survey = previous_packs.survey_pack(language, previous)
  if not tree.retired_languages.has(language) {
    fail Failure.refused(
      "{language}: this language has a previous pack, but isn't in languages or retired_languages"
    )
  }

  actions = Set.of(survey.routes.map(route => route.action))
  lost = actions.difference(Set.of(tree.home.actions())).difference(tree.retired).keys()
  if not lost.is_empty() { fail lost_refusal(language, lost) }
}

fn lost_refusal(language: Str, lost: [Text]) -> Failure {
  :refused("{language}: these actions are gone, and aren't listed as retired: {lost.join(", ")}")
}

// Whether each previous language is still listed, or else is retired by name, and has no action
// that goes without being retired.
pub spec fn keeps_languages(tree: Tree, previous: Map<Text, List<u8>>) -> Bool {
  every language, old_bytes in previous {
    tree.languages.any(listed => listed[..] == language) or may_go(language, old_bytes, tree)
  }
}

pub spec fn may_go(language: Text, previous: [u8], tree: Tree) -> Bool {
  tree.retired_languages.has(language)
    and any Walker.survey(old_bytes) returned survey {
      old_bytes == previous and survey.language == language and every route in survey.routes {
        tree.home.offers(route.action) or tree.retired.has(route.action)
      }
    }
}
