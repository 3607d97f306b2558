// One language's words for the menu tree.
import json { Json }
import ./menus { Menu, Tree }
import ./template { Template }

// It has a title for each menu of the tree that it was read for, and a label for each item.
pub type Translation {
  pub readonly more: Template,
  pub readonly back: Template,
  titles: Map<Text, Template> = Map(),
  labels: Map<Text, Template> = Map(),
}

pub data BadTranslation { reason: Text }

data TranslationJson is Json {
  more: Text,
  back: Text,
  titles: Map<Text, Text>,
  labels: Map<Text, Text>,
}

pub fn parse(source: [u8], tree: Tree) -> Translation {
  given = json.decode_strict<TranslationJson>(source) catch e {
    fail BadTranslation { reason: "{e}" }
  }

  var translation = Translation {
    more: read_label(given.more, "the label of More", tree),
    back: read_label(given.back, "the label of Back", tree),
  }

  translation.add_menu(tree.home, given, tree)
  translation
}

fn Translation.add_menu(edit self, menu: Menu, given: TranslationJson, tree: Tree) {
  @titles[menu.name] = read_text(given.titles.get(menu.name), "the title of {menu.name}", tree)
  for item in menu.items {
    name = item.name()
    @labels[name] = read_label(given.labels.get(name), "the label of {name}", tree)
    if item.target is :menu(inner) { @add_menu(inner, given, tree) }
  }
}

// A second line in a label would look like another choice.
fn read_label(text: Str?, subject: Str, tree: Tree) -> Template {
  if text is some(label) and label.has('\n') {
    fail BadTranslation { reason: "{subject} has a line break" }
  }

  read_text(text, subject, tree)
}

fn read_text(given: Str?, subject: Str, tree: Tree) -> Template {
  text = given else fail BadTranslation { reason: "{subject} is missing" }
  if text.is_blank() { fail BadTranslation { reason: "{subject} is blank" } }
  if text.bytes.any(c => (c < ' ' and c != '\n') or c == 0x7f) {
    fail BadTranslation { reason: "{subject} has a control character" }
  }

  template.parse(text, tree.values) catch e {
    fail BadTranslation {
      reason: match e {
        :unmatched_brace => "{subject} has an unmatched brace"
        :unknown_value(name) => "{subject} inserts \{{name}}, which the menu file doesn't declare"
      },
    }
  }
}

pub fn Translation.title(self, name: Str) -> read Template {
  @titles.get(name) else panic("a translation is used with the tree that it was read for")
}

pub fn Translation.label(self, name: Str) -> read Template {
  @labels.get(name) else panic("a translation is used with the tree that it was read for")
}
