import ./pack { Choice, Jump, Pack, Screen }

// A pack of screens written as "1=action 2>screen", with a comma between screens.
pub fn packed(screens: Str, language: Str = "en") -> Pack {
  built =
    screens.split(',').map(screen => Screen { title: [], choices: screen.words().map(choice) })
  Pack { language, screen_bytes: 160, screens: built }
}

fn choice(written: Str) -> Choice {
  if written.cut('=') is (key, some(action)) {
    return Choice { key, label: [], jump: :action(action) }
  }

  (key, screen) = written.cut('>')
  index = screen?.to_int() else panic("a choice is KEY=ACTION or KEY>SCREEN")
  Choice { key, label: [], jump: :screen(index) }
}
