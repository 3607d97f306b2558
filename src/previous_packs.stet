// Reads the folder after --previous, which has the packs that customers use now.
import io
import ./failure { Failure, read_input }
import ./pack
import ./walker { Survey, Walker }

// Each language's pack in a folder.
pub fn read_packs(folder: Path) -> Map<Text, List<u8>> {
  // None is skipped, whatever its name.
  claim if succeeds {
    last io.list_names returned names and every name in names {
      match name.strip_suffix(".pack") {
        some(language) => result.has(language)
        none => is_no_pack(path_in(folder, name))
      }
    }
  }

  names = io.list_names(folder) catch e { fail Failure.unreadable("{e}") }

  var packs = Map<Text, List<u8>>()
  for name in names {
    path = path_in(folder, name)
    if name.strip_suffix(".pack") is some(language) {
      packs[language] = read_input(path)
    } else {
      is_misnamed = is_pack(path) catch e { fail Failure.unreadable("{e}") }
      if is_misnamed {
        fail Failure.unreadable("the previous {name} is a pack, but isn't named LANGUAGE.pack")
      }
    }
  }

  if packs.is_empty() { fail Failure.unreadable("the previous folder has no packs") }
  packs
}

fn path_in(folder: Path, name: Str) -> Path { "{folder}/{name}" }

// Whether this was found not to be a plain file, or else not to begin as a pack does.
spec fn is_no_pack(path: Path) -> Bool {
  is_no_file = any io.stat(seen) returned found {
    seen == path and found is some(stat) and stat.kind is not :file
  }

  is_no_file or any io.File.read_exact(file, at, size) returned start {
    file.name == path.display() and at == 0 and size == 4 and start != "MPK1".bytes
  }
}

// Only a plain file is opened, since a pipe would be waited on. A broken link can't be read.
fn is_pack(path: Path) -> Bool {
  stat = io.stat(path) else fail io.error(path, :missing)
  stat.kind is :file and io.open(path).read_exact(0, pack.magic.size) == pack.magic
}

// Has the walker read a previous pack, which has to be named for the language inside it.
pub fn survey_pack(language: Str, previous: [u8]) -> Survey {
  file = "the previous {language}.pack"
  survey = Walker.survey(previous) catch e {
    fail Failure.unreadable("{file} can't be read: {e.reason}")
  }

  if survey.language != language {
    fail Failure.unreadable(
      "{file} isn't named for the language inside it, which is \"{survey.language}\""
    )
  }

  survey
}
