// One language's screens and jumps. legacy/pack_format.py describes the bytes.
import crc
import ./template { ByteLimit, Piece, Template }

pub const magic: [u8] = "MPK1"  // Every pack begins with this.
pub const more_key = "98"
pub const back_key = "0"

pub type Jump = screen(Size) | action(Text)
pub data Choice { key: Text, label: Template, jump: Jump }
pub data Screen { title: Template, choices: List<Choice> }

// A customer starts at the first screen.
pub data Pack { language: Text, screen_bytes: ByteLimit, screens: List<Screen> }

// What a choice adds to its screen.
pub fn line(key: Str, label: Template) -> Template {
  var pieces: Template = [:words("\n{key} ")]
  pieces.extend(label)
  pieces
}

// All that the phone shows.
pub fn Screen.text(self) -> Template {
  claim result
    == @title + @choices.flat_map(choice => [Piece.words("\n{choice.key} ")] + choice.label)

  var pieces = copy @title
  for choice in @choices { pieces.append(line(choice.key, choice.label)) }
  pieces
}

// Where a key leads from a screen, if that screen has it.
pub fn Pack.press(self, from: Size, key: Str) -> Jump? {
  screen = try @screens.get(from)
  choice = try screen.choices.first_where(choice => choice.key == key)
  choice.jump
}

// Where a customer is after pressing all of these keys, if each was on the screen at the time.
pub spec fn Pack.place_after(self, keys: [Text]) -> Jump? {
  last = keys.last() else return :screen(0)
  :screen(from) = @place_after(keys[..keys.size - 1]) else return none
  @press(from, last)
}

// Whether these keys start this action. That ends the menu, so some of them may be left over.
pub spec fn Pack.starts(self, keys: [Text], action: Text) -> Bool {
  any pressed in 0..=keys.size { @place_after(keys[..pressed]) == :action(action) }
}

// After an action or a wrong key, more keys lead nowhere.
proof fn goes_no_further(pack: Pack, keys: [Text], pressed: Int) {
  require 0 <= pressed <= keys.size
  claim if pack.place_after(keys[..pressed]) is not :screen(..) {
    every later in pressed + 1..=keys.size { pack.place_after(keys[..later]) is none }
  }
}

// Where the keys lead, or none for a wrong key. Keys after an action are ignored.
pub fn Pack.follow_ignoring_leftovers(self, keys: [Text]) -> Jump? {
  claim every action: Text { (result == :action(action)) == @starts(keys, action) }

  var place: Jump = :screen(0)
  for at, key in keys {
    invariant @place_after(keys[..at]) == place

    proof goes_no_further(self, keys, at + 1)

    :screen(from) = place else break
    place = try @press(from, key)
  }

  place
}

// Where the last of these keys leads, or none if a key is wrong or comes after an action.
pub fn Pack.follow_exactly(self, keys: [Text]) -> Jump? {
  claim result == @place_after(keys)

  var place: Jump = :screen(0)
  for key in keys {
    :screen(from) = place else return none
    place = try @press(from, key)
  }

  place
}

// Whether these keys, from the first screen, reach this action with the last of them.
pub fn Pack.leads_to(self, keys: [Text], action: Str) -> Bool {
  claim result == (@place_after(keys) is :action(reached) and reached == action)

  @follow_exactly(keys) is :action(reached) and reached == action
}

pub fn Pack.encode(self) -> List<u8> {
  var out = copy magic
  put_string(edit out, @language)
  out.put_be16(@screen_bytes)
  out.put_be32(u32(@screens.size))
  for screen in @screens {
    put_template(edit out, screen.title)
    out.put_be32(u32(screen.choices.size))
    for choice in screen.choices { put_choice(edit out, choice) }
  }

  out.put_be32(crc.crc32(0, out))
  out
}

fn put_choice(edit out: List<u8>, choice: Choice) {
  put_string(edit out, choice.key)
  put_template(edit out, choice.label)
  match choice.jump {
    :screen(index) => {
      out.push('S')
      out.put_be32(u32(index))
    }
    :action(name) => {
      out.push('A')
      put_string(edit out, name)
    }
  }
}

fn put_template(edit out: List<u8>, pieces: Template) {
  out.put_be32(u32(pieces.size))
  for piece in pieces {
    match piece {
      :words(words) => {
        out.push('W')
        put_string(edit out, words)
      }
      :value(value) => {
        out.push('V')
        put_string(edit out, value.name)
        out.put_be16(value.max_bytes)
      }
    }
  }
}

fn put_string(edit out: List<u8>, text: Str) {
  out.put_be32(u32(text.size))
  out.extend(text)
}
