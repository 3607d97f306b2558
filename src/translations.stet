// One language's words for the menu tree.
import json { RawJson }
import unicode
import ./json_entries
import ./menus { Menu, Tree }
import ./template { Piece, Template }

// It has a title for each menu of the tree that it was read for, and a label for each item.
pub type Translation {
  pub readonly more: Template,
  pub readonly back: Template,
  pub readonly main_menu: Template?,  // It has one if the tree has a main menu key.
  pub readonly titles: Map<Text, Template> = Map(),
  pub readonly labels: Map<Text, Template> = Map(),
}
  // No label takes a second line, which would look like another choice.
  claim is_one_line(@more) and is_one_line(@back)
  claim if @main_menu is some(label) { is_one_line(label) }
  claim every _, label in @labels { is_one_line(label) }

// Whether the words are free of all that Unicode breaks a line at: LF, VT, FF, CR, NEL, and the
// line and paragraph separators.
spec fn is_one_line(pieces: [Piece]) -> Bool {
  every piece in pieces {
    if piece is :words(words) {
      every c in words.chars { Int(c) is not 0x0a..=0x0d | 0x85 | 0x2028 | 0x2029 }
    }
  }
}

// Whether, in this menu and in each one below it, choices with the same label have the same name.
pub spec fn Translation.tells_apart(self, menu: Menu) -> Bool {
  every item in menu.items {
    is_apart = every other in menu.items {
      if @labels.get(item.name()) == @labels.get(other.name()) { item.name() == other.name() }
    }

    is_apart and if item.target is :menu(inner) { @tells_apart(inner) }
  }
}

pub data BadTranslation { reason: Text }

// Each value is kept as it's written, and is only looked at if the tree uses it.
data TranslationJson {
  fields: Map<Text, RawJson>,
  titles: Map<Text, RawJson>,
  labels: Map<Text, RawJson>,
}

fn read_json(source: [u8]) -> TranslationJson {
  file = json_entries.parse(source)
  file.deny_unknown_names(["more", "back", "main_menu", "titles", "labels"])
  TranslationJson {
    fields: json_entries.by_unique_name(file.root(), ""),
    titles: json_entries.by_unique_name(file.at("titles"), "titles."),
    labels: json_entries.by_unique_name(file.at("labels"), "labels."),
  }
}

pub fn parse(source: [u8], tree: Tree) -> Translation {
  claim if succeeds { result.tells_apart(tree.home) }

  given = read_json(source) catch e { fail BadTranslation { reason: json_entries.explain(e) } }

  // Every file needs these two, so it's refused for lacking one before any words are judged.
  (more, back) = (given.added_label(:more), given.added_label(:back))
  var translation = Translation {
    more: more.to_label(tree),
    back: back.to_label(tree),
    main_menu: tree.main_menu_key.map(_ => given.added_label(:main_menu).to_label(tree)),
  }

  translation.add_menu(tree.home, given, tree)
  translation.check_apart(tree.home)
  translation
}

fn Translation.add_menu(edit self, menu: Menu, given: TranslationJson, tree: Tree) {
  @titles[menu.name] = given.title(menu.name).to_template(tree)
  for item in menu.items {
    @labels[item.name()] = given.label(item.name()).to_label(tree)
    if item.target is :menu(inner) { @add_menu(inner, given, tree) }
  }
}

// Refuses two choices of one menu that look alike, here or below.
fn Translation.check_apart(self, menu: Menu) {
  claim succeeds == @tells_apart(menu)

  var names = Map<Template, Text>()
  for at, item in menu.items {
    invariant every done in menu.items[..at] {
      @labels.get(done.name()) is some(label) and names.get(label) == done.name()
    }

    invariant every label, named in names {
      any done in menu.items { done.name() == named and @labels.get(named) == label }
    }

    name = item.name()
    first = names.get_or_insert(@label(name), name)
    if first != name {
      fail BadTranslation { reason: "{first} and {name} have the same label in menu {menu.name}" }
    }
  }

  for item in menu.items {
    if item.target is :menu(inner) { @check_apart(inner) }
  }
}

// A text that the tree uses, whose words haven't been judged yet, and what a refusal calls it.
data UsedText { text: Text, subject: Text }

fn UsedText.new(given: RawJson?, take subject: Text) -> UsedText {
  raw = given else fail BadTranslation { reason: "{subject} is missing" }
  text = raw.decode<Text>() catch _ { fail BadTranslation { reason: "{subject} isn't text" } }
  if json.has_lone_surrogate(raw.text()) {
    fail BadTranslation { reason: "{subject} has half of a surrogate pair" }
  }

  UsedText { text, subject }
}

fn TranslationJson.title(self, name: Str) -> UsedText {
  UsedText(@titles.get(name), "the title of {name}")
}

fn TranslationJson.label(self, name: Str) -> UsedText {
  UsedText(@labels.get(name), "the label of {name}")
}

// The lines that the layout adds to a menu. Each is named for its field in the file.
table AddedLine | subject: Str {
  more          | "the label of More"
  back          | "the label of Back"
  main_menu     | "the label main_menu"
}

// A field that's missing or damaged is named as the file spells it, as in "the label more". Wrong
// words are named by their line, as in "the label of More". Users already know both messages.
fn TranslationJson.added_label(self, line: AddedLine) -> UsedText {
  UsedText { ..UsedText(@fields.get(line.name), "the label {line.name}"), subject: line.subject }
}

// Applies the rules for every text, which are all that a title has.
fn UsedText.to_template(self, tree: Tree) -> Template {
  if not @text.chars.any(is_visible) { fail @refusal("is blank") }
  if @text.chars.any(c => unicode.category(c) is :control and c is not '\n' | '\u{85}') {
    fail @refusal("has a control character")
  }

  template.parse(@text, tree.values) catch e {
    fail @refusal(match e {
      :unmatched_brace => "has an unmatched brace"
      :unknown_value(name) => "inserts \{{name}}, which the menu file doesn't declare"
    })
  }
}

fn UsedText.to_label(self, tree: Tree) -> Template {
  label = @to_template(tree)
  if label.any(piece => piece is :words(words) and words.chars.any(is_line_break)) {
    fail @refusal("has a line break")
  }

  label
}

fn UsedText.refusal(self, problem: Str) -> BadTranslation {
  BadTranslation { reason: "{@subject} {problem}" }
}

fn is_line_break(c: Char) -> Bool { c is '\n'..='\r' | '\u{85}' | '\u{2028}' | '\u{2029}' }

fn is_visible(c: Char) -> Bool {
  not c.is_space() and not unicode.is_default_ignorable(c) and unicode.category(c) is not :control
}

pub fn Translation.title(self, name: Str) -> read Template {
  @titles.get(name) else panic("a translation is used with the tree that it was read for")
}

pub fn Translation.label(self, name: Str) -> read Template {
  @labels.get(name) else panic("a translation is used with the tree that it was read for")
}

pub fn Translation.main_menu_label(self) -> read Template {
  @main_menu else panic("a translation is used with the tree that it was read for")
}
