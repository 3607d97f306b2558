// The tests in this folder run the real main, and the real Python walker, on a simulated machine.
// Each file has one subject, and this one has what they share.
import server/scenarios { CommandResult, main_host, read_file_bytes, run_command, write_file }
import ../helpers { menu_json, packed }
import ../main

const example_menu: [u8] = embed "../../example/menu.json"
const english: [u8] = embed "../../example/translations/en.json"
const french: [u8] = embed "../../example/translations/fr.json"
const swahili: [u8] = embed "../../example/translations/sw.json"

// The usual command lines.
pub const write_new = "menu.json words --out new"
pub const replace_old = "menu.json words --out new --previous old"

// Starts a machine that has the example, as menu.json and the folder words.
pub fn with_example(scene: fn()) {
  scenarios.run(
    main.main,
    autostart: false,
    files: [
      ("menu.json", example_menu),
      ("words/en.json", english),
      ("words/fr.json", french),
      ("words/sw.json", swahili),
    ],
    scene,
  )
}

pub fn contents_of(path: Str) -> List<u8> { read_file_bytes(path) else panic("there's no {path}") }

pub fn replace_in(path: Str, part: Str, replacement: Str) {
  expect contents_of(path).contains(part)
  write_file(path, contents_of(path).replace(part, replacement))
}

// A translation. Each text goes into its JSON as it's written here.
pub data Words {
  more: Text = "More",
  back: Text = "Back",
  main_menu: Text? = "Main menu",
  titles: Text = "home=Welcome, bills=Pay bills, tv=Television",
  labels: Text = "balance=Balance, send_money=Send money, buy_airtime=Buy airtime, "
    + "change_pin=Change PIN, take_loan=Loan, bills=Pay bills, pay_power=Electricity, "
    + "pay_water=Water, pay_school=School fees, pay_rent=Rent, pay_tv=Television, "
    + "tv=Television, pay_dish=Dish, pay_cable=Cable",
}

pub fn write_words(language: Str, words: Words) {
  main_menu = words.main_menu.map(label => "\"main_menu\": \"{label}\", ") else ""
  write_file(
    "words/{language}.json",
    "\{ \"more\": \"{words.more}\", \"back\": \"{words.back}\", {main_menu}"
      + "\"titles\": {texts_json(words.titles)}, \"labels\": {texts_json(words.labels)} }",
  )
}

fn texts_json(texts: Str) -> Text {
  "\{ \"{texts.replace("=", `": "`).replace(", ", `", "`)}\" }"
}

// Replaces the example with a menu file, as `menu_json` describes it, and gives each of its
// languages the default words. For other words, call `write_words` afterwards.
pub fn write_menu(
  choices: Str,
  fields: [Str] = [],
  languages: [Str] = ["en"],
  screen_bytes: Int = 120,
) {
  write_file("menu.json", menu_json(choices, fields, languages, screen_bytes))
  for language in languages { write_words(language, Words {}) }
}

// Puts a pack, as `packed` describes it, in the folder old.
pub fn write_previous(language: Str, screens: Str) {
  write_file("old/{language}.pack", packed(screens, language).encode())
}

fn all_files() -> Map<Text, List<u8>> { main_host().edit_disk(disk => copy disk.files) }

// Runs a command that mustn't write, change or remove any file.
pub fn run_without_writing(arguments: Str) -> CommandResult {
  before = all_files()
  ran = run_command(arguments)
  expect all_files() == before
  ran
}

pub fn expect_failure(arguments: Str, exit_code: Int, message: Str) {
  expect run_without_writing(arguments)
    == CommandResult { exit_code, stderr: "menupacks: {message}\n" }
}

// Expects `replace_old` to print this report, and to write packs for these languages and no others.
pub fn expect_report(report: Str, languages: [Str] = ["en"]) {
  expect run_command(replace_old) == CommandResult { stdout: report }
  expect all_files().keys().filter(path => path.starts_with("new/")).sorted()
    == languages.map(language => "new/{language}.pack").sorted()
}

// Expects `replace_old` to print this report, and then to refuse the packs.
pub fn expect_wrong_action(report: Str) {
  expect run_without_writing(replace_old) == CommandResult {
    exit_code: 1,
    stdout: report,
    stderr: "menupacks: refused: the keys marked WRONG ACTION now start another action; "
      + "if that's meant, list them in reassigned\n",
  }
}
