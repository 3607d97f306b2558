import json
import ./pack { Choice, Jump, Pack, Screen }

// A pack of screens written as "1=action 2>screen", with a comma between screens.
pub fn packed(screens: Str, language: Str = "en") -> Pack {
  built =
    screens.split(',').map(screen => Screen { title: [], choices: screen.words().map(choice) })
  Pack { language, screen_bytes: 160, screens: built }
}

fn choice(written: Str) -> Choice {
  if written.cut('=') is (key, some(action)) {
    return Choice { key, label: [], jump: :action(action) }
  }

  (key, screen) = written.cut('>')
  index = screen?.to_int() else panic("a choice is KEY=ACTION or KEY>SCREEN")
  Choice { key, label: [], jump: :screen(index) }
}

// The JSON of a menu file. Its choices are written as "1=action 2>menu(1=action 2=action)", and
// `fields` has any others, as they're written in JSON.
pub fn menu_json(
  choices: Str,
  fields: [Str] = [],
  languages: [Str] = ["en"],
  screen_bytes: Int = 120,
) -> Text {
  listed = choices.replace("(", "( ").words().map(choice_json).join(", ").replace("[, ", "[")
  required: List<Text> = [
    "\"screen_bytes\": {screen_bytes}",
    "\"languages\": [{languages.map(json.quote).join(", ")}]",
    "\"choices\": [{listed}]",
  ]

  "\{ {(required + fields.map(field => Text(field))).join(", ")} }"
}

// A menu's JSON is left open, and is closed by the ")" after its last choice.
fn choice_json(written: Str) -> Text {
  if written.cut('>') is (key, some(menu)) {
    return "\{ \"key\": \"{key}\", \"menu\": \"{menu.trim_suffix("(")}\", \"choices\": ["
  }

  (key, some(action)) = written.cut('=') else panic("a choice is KEY=ACTION or KEY>MENU(CHOICES)")
  "\{ \"key\": \"{key}\", \"action\": \"{action.replace(")", "")}\" }"
    + "] }".repeat(action.count(")"))
}
