// Reads a JSON object's entries without judging their values, and says which entry is at fault.
import json { Doc, Node, RawJson }

// Accepts any JSON, however deep, and whatever names it repeats.
pub fn parse(source: [u8]) -> Doc {
  json.parse_with(source, json.Options { allow_duplicates: true, keep_deeper_raw: true })
}

// The error's path is `prefix` and then the whole name, which std/json would cut short.
pub fn refuse_repeated_names(object: Node, prefix: Str) {
  var seen = Set<Str>()
  for entry in object.entries() {
    if seen.has(entry.name) {
      fail json.Error {
        path: "{prefix}{entry.name}",
        reason: "appears twice",
        cause: :duplicate_name,
      }
    }

    seen.add(entry.name)
  }
}

// Each value as it's written. No name may be repeated.
pub fn by_unique_name(object: Node, prefix: Str) -> Map<Text, RawJson> {
  refuse_repeated_names(object, prefix)

  var found = Map<Text, RawJson>()
  for entry in object.entries() { found[entry.name] = entry.value.raw() }
  found
}

// The message for the bank. An error's own text is for a log, and has * for an entry's name.
pub fn explain(e: json.Error) -> Text {
  if e.logged_path().has('*') { "\"{e.path}\": {e.reason}" } else { "{e}" }
}
