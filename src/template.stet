// Text with places for values, such as a customer's name, that are filled in when it's shown.

// A pack keeps each limit in 16 bits.
pub type ByteLimit = u16 where it >= 1

pub data Value { name: Text, max_bytes: ByteLimit }
pub type Piece = words(Text) | value(Value)
pub type Template = List<Piece>

pub type TemplateError = unmatched_brace | unknown_value(Text)

// Reads a text such as "Hello {name}". `limits` has the values that it may name.
pub fn parse(text: Str, limits: Map<Text, ByteLimit>) -> Template {
  var pieces = List<Piece>(), rest = text
  loop {
    (words, opened) = rest.cut('{')
    if words.has('}') { fail TemplateError.unmatched_brace }
    if not words.is_empty() { pieces.push(:words(words)) }

    inside = opened else return pieces
    (name, some(after)) = inside.cut('}') else fail TemplateError.unmatched_brace
    max_bytes = limits.get(name) else fail TemplateError.unknown_value(name)
    pieces.push(:value(Value { name, max_bytes }))
    rest = after
  }
}

// The bytes that are shown when `values` are filled in, or would be if each one is allowed.
pub spec fn filled(pieces: [Piece], values: Map<Text, Text>) -> [u8] {
  last = pieces.last() else return []
  before = filled(pieces[..pieces.size - 1], values)
  match last {
    :words(words) => before + words.bytes
    :value(value) => if values.get(value.name) is some(text) { before + text.bytes } else { before }
  }
}

pub spec fn allows(pieces: [Piece], values: Map<Text, Text>) -> Bool {
  every piece in pieces {
    if piece is :value(value) and values.get(value.name) is some(text) {
      text.size <= value.max_bytes
    }
  }
}

pub fn longest_size(pieces: [Piece]) -> Int {
  claim result >= 0

  // No allowed values make the text any longer than this.
  claim every values: Map<Text, Text> {
    if allows(pieces, values) { filled(pieces, values).size <= result }
  }

  var size = 0
  for piece in pieces {
    size += match piece {
      :words(words) => words.size
      :value(value) => value.max_bytes
    }
  }

  size
}
