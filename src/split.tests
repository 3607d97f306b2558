const plain = Frame { limit: 40, title: 10, more: 5, back: 5, has_parent: true }

fn free(sizes: [Size]) -> List<Line> { sizes.map(bytes => Line { bytes }) }

test "a menu that fits to the byte isn't split, and has no More" {
  expect cuts(free([10, 10, 5]), plain) == [0, 3]
  expect cuts(free([10, 10, 6]), plain) == [0, 2, 3]
}

test "the home screen has no Back, but its later pages do" {
  expect cuts(free([5; 13]), Frame { ..plain, has_parent: false }) == [0, 5, 9, 13]
}

test "a choice that's too long beside More may still fit on the last page" {
  expect cuts(free([10, 25]), plain) == [0, 1, 2]
  expect cuts(free([25, 10]), plain) is none
}

test "a pin ends a page early, or refuses the menu" {
  var lines = free([10, 10, 10])
  lines[1].page = 1
  expect cuts(lines, plain) == [0, 1, 3]

  lines[1].page = 2
  expect cuts(lines, plain) is none
}

test "a page ends early if filling it would strand a long choice" {
  var lines = free([5, 5, 22, 3])
  lines[3].page = 2
  expect cuts(lines, plain) == [0, 1, 2, 4]
}

test "known routes may split a menu that would fit, but not against a pin or the limit" {
  var lines = free([5, 5, 5])
  lines[1].kept[1] = 1
  expect cuts(lines, plain) == [0, 1, 3]

  lines[2].page = 0
  expect cuts(lines, plain) == [0, 3]

  lines = free([15, 15])
  lines[1].kept[0] = 9
  expect cuts(lines, plain) == [0, 1, 2]
}

test "a choice with more routes outweighs several with fewer, and a tie fills the early page" {
  var lines = free([5, 5, 5, 5])
  for at in 2..4 { lines[at].kept[0] = 1 }
  lines[1].kept[1] = 3
  expect cuts(lines, plain) == [0, 1, 4]

  lines[1].kept[1] = 2
  expect cuts(lines, plain) == [0, 4]
}

type Few = Int where 0 <= it <= 3
type Short = Int where 1 <= it <= 12
type Drawn = List<(Short, Few?, List<(Few, Few)>)> where 1 <= it.size <= 7

// Tries every set of cuts, and of those that keep the most, takes the one with the fullest early
// pages.
fn best_by_search(lines: [Line], frame: Frame) -> List<Size>? {
  var allowed = List<(Int, List<Size>)>()
  for mask in 0..1 << (lines.size - 1) {
    var tried: List<Size> = [0], used = frame.title, kept = 0, is_allowed = true
    if frame.has_parent { used += frame.back }
    for at, line in lines {
      used += line.bytes
      kept += line.kept.get(tried.size - 1) else 0
      if line.page is some(page) and page != tried.size - 1 { is_allowed = false }
      if ((mask >> at) & 1) == 1 {
        if used + frame.more > frame.limit { is_allowed = false }
        tried.push(at + 1)
        used = frame.title + frame.back
      }
    }

    if is_allowed and used <= frame.limit { allowed.push((kept, tried + [lines.size])) }
  }

  allowed.sorted().last().map(best => best.1)
}

test "matches a search of every split" (drawn: Drawn, more: Short, back: Short, has_parent: Bool) {
  for limit in 10..40 {
    frame = Frame { limit, title: 3, more, back, has_parent }
    for pins in 0..=drawn.size {
      var lines = drawn.map(((bytes, _, _)) => Line { bytes })
      for at in pins..drawn.size { lines[at].page = drawn[at].1.map(page => Size(page)) }
      expect cuts(lines, frame) == best_by_search(lines, frame)

      for at, (_, _, known) in drawn {
        for (page, routes) in known { lines[at].kept[page] = routes }
      }

      expect cuts(lines, frame) == best_by_search(lines, frame)
    }
  }
}
