const plain = Frame { limit: 40, title: 10, more: 5, back: 5, has_parent: true }

fn free(sizes: [Size]) -> List<Line> { sizes.map(bytes => Line { bytes }) }

test "a menu that fits to the byte isn't split, and has no More" {
  expect cuts(free([10, 10, 5]), plain) == [0, 3]
  expect cuts(free([10, 10, 6]), plain) == [0, 2, 3]
}

test "the home screen has no Back, but its later pages do" {
  expect cuts(free([5; 13]), Frame { ..plain, has_parent: false }) == [0, 5, 9, 13]
}

test "a choice that's too long beside More may still fit on the last page" {
  expect cuts(free([10, 25]), plain) == [0, 1, 2]
  expect cuts(free([25, 10]), plain) is none
}

test "a pin ends a page early, or refuses the menu" {
  var lines = free([10, 10, 10])
  lines[1].page = 1
  expect cuts(lines, plain) == [0, 1, 3]

  lines[1].page = 2
  expect cuts(lines, plain) is none
}

test "a page ends early if filling it would strand a long choice" {
  var lines = free([5, 5, 22, 3])
  lines[3].page = 2
  expect cuts(lines, plain) == [0, 1, 2, 4]
}

type Few = Int where 0 <= it <= 3
type Short = Int where 1 <= it <= 12
type Drawn = List<(Short, Few?)> where 1 <= it.size <= 7

// Tries every set of cuts, and keeps the one whose early pages are the fullest.
fn best_by_search(lines: [Line], frame: Frame) -> List<Size>? {
  var allowed = List<List<Size>>()
  for mask in 0..1 << (lines.size - 1) {
    var tried: List<Size> = [0], used = frame.title, is_allowed = true
    if frame.has_parent { used += frame.back }
    for at, line in lines {
      used += line.bytes
      if line.page is some(page) and page != tried.size - 1 { is_allowed = false }
      if ((mask >> at) & 1) == 1 {
        if used + frame.more > frame.limit { is_allowed = false }
        tried.push(at + 1)
        used = frame.title + frame.back
      }
    }

    if is_allowed and used <= frame.limit { allowed.push(tried + [lines.size]) }
  }

  allowed.sorted().last()
}

test "matches a search of every split" (drawn: Drawn, more: Short, back: Short, has_parent: Bool) {
  for limit in 10..40 {
    frame = Frame { limit, title: 3, more, back, has_parent }
    for pins in 0..=drawn.size {
      var lines = drawn.map(((bytes, _)) => Line { bytes })
      for at in pins..drawn.size { lines[at].page = drawn[at].1.map(page => Size(page)) }
      expect cuts(lines, frame) == best_by_search(lines, frame)
    }
  }
}
