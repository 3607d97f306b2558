// Decides where a menu is cut into pages, from sizes alone. Pages count from 0.
//
// Filling each page in turn isn't enough. A pin may need an earlier page to end early, and a long
// choice may fit only on the last page, which has no More. So this first works out, from the end,
// which cuts leave a rest that can still be laid out.

// The limit, and the bytes of what a page shows besides the menu's own choices.
pub data Frame { limit: Size, title: Size, more: Size, back: Size, has_parent: Bool }

// A choice's bytes, and the page that it has to be on, if any.
pub data Line { bytes: Size, page: Size? = none }

spec fn bytes_of(lines: [Line], start: Int, end: Int) -> Int {
  if 0 <= start <= end <= lines.size { lines[start..end].sum(line => line.bytes) } else { 0 }
}

// Whether `page` may show the lines from `start` up to `end`.
spec fn is_page(lines: [Line], frame: Frame, page: Int, start: Int, end: Int) -> Bool {
  if not 0 <= start < end <= lines.size { return false }
  back = if page > 0 or frame.has_parent { frame.back } else { 0 }
  more = if end < lines.size { frame.more } else { 0 }
  frame.title + bytes_of(lines, start, end) + more + back <= frame.limit
    and every at in start..end {
      if lines[at].page is some(pinned) { pinned == page }
    }
}

spec fn is_split(lines: [Line], frame: Frame, cuts: [Size]) -> Bool {
  cuts.size >= 2
    and cuts[0] == 0
    and cuts[cuts.size - 1] == lines.size
    and every page in 0..cuts.size - 1 { is_page(lines, frame, page, cuts[page], cuts[page + 1]) }
}

// Returns where each page starts, and then where the last one ends. Early pages are as full as
// they can be.
pub fn cuts(lines: [Line], frame: Frame) -> List<Size>? {
  require not lines.is_empty()

  // Every page fits, every choice is on one page, and a pinned choice is where its pin needs it.
  claim if result is some(found) { is_split(lines, frame, found) }

  // A menu is refused only if there's no way to split it.
  claim if result is none {
    every other: List<Size> { not is_split(lines, frame, other) }
  }

  free_page = first_free_page(lines)
  can_finish = finishes(lines, frame, free_page)
  if not can_finish[0][0] { return none }

  var found: List<Size> = [0], start: Size = 0
  while start < lines.size {
    start = furthest_end(lines, frame, found.size - 1, start, can_finish, free_page)
      else panic("a page that can be finished has an end")
    found.push(start)
  }

  found
}

// The size of a line's page, if every line has a page to itself.
pub fn size_alone(lines: [Line], frame: Frame, at: Size) -> Int {
  back = if at > 0 or frame.has_parent { frame.back } else { 0 }
  more = if at < lines.size - 1 { frame.more } else { 0 }
  frame.title + lines[at].bytes + more + back
}

// The pages from this one on are all alike: they have a Back, and nothing is pinned to them.
spec fn is_free(lines: [Line], page: Int) -> Bool {
  page >= 1 and every line in lines {
    if line.page is some(pinned) { pinned < page }
  }
}

fn first_free_page(lines: [Line]) -> Size {
  claim is_free(lines, result)

  var free_page: Size = 1
  for line in lines {
    if line.page is some(pinned) { free_page = max(free_page, pinned + 1) }
  }

  free_page
}

// Whether the table has a yes for each of a split's pages that starts at `from` or later.
spec fn is_marked(can_finish: [List<Bool>], free_page: Int, cuts: [Size], from: Int) -> Bool {
  every page in 0..cuts.size - 1 {
    if cuts[page] >= from { says_yes(can_finish, cuts[page], min(page, free_page)) }
  }
}

spec fn says_yes(can_finish: [List<Bool>], start: Int, page: Int) -> Bool {
  0 <= start < can_finish.size and 0 <= page < can_finish[start].size and can_finish[start][page]
}

// `result[start][page]` says whether the lines from `start` on can be laid out from that page on.
fn finishes(lines: [Line], frame: Frame, free_page: Size) -> List<List<Bool>> {
  proved require is_free(lines, free_page)
  claim every other: List<Size> {
    if is_split(lines, frame, other) { is_marked(result, free_page, other, 0) }
  }

  var can_finish = List.filled(lines.size, List<Bool>())
  for start in reverse 0..lines.size {
    invariant every other: List<Size> {
      if is_split(lines, frame, other) { is_marked(can_finish, free_page, other, start) }
    }

    can_finish[start] = finishes_from(lines, frame, start, can_finish, free_page)
  }

  can_finish
}

fn finishes_from(
  lines: [Line],
  frame: Frame,
  start: Size,
  can_finish: [List<Bool>],
  free_page: Size,
) -> List<Bool> {
  proved require is_free(lines, free_page)
  claim result.size == free_page + 1
  claim every page: Size {
    every end: Size {
      if is_step(lines, frame, page, start, end, can_finish, free_page) {
        result[min(page, free_page)]
      }
    }
  }

  var by_page = List<Bool>()
  for page in 0..free_page + 1 {
    invariant by_page.size == page
    invariant every earlier in 0..page {
      every end: Size {
        if is_step(lines, frame, earlier, start, end, can_finish, free_page) { by_page[earlier] }
      }
    }

    by_page.push(furthest_end(lines, frame, page, start, can_finish, free_page) is not none)
  }

  by_page
}

// Whether this may be a page, and the table says that the rest can follow it.
spec fn is_step(
  lines: [Line],
  frame: Frame,
  page: Int,
  start: Int,
  end: Int,
  can_finish: [List<Bool>],
  free_page: Int,
) -> Bool {
  is_page(lines, frame, page, start, end)
    and (end == lines.size or says_yes(can_finish, end, min(page + 1, free_page)))
}

// The furthest that a page can go from `start`, and leave a rest that can be laid out.
fn furthest_end(
  lines: [Line],
  frame: Frame,
  page: Size,
  start: Size,
  can_finish: [List<Bool>],
  free_page: Size,
) -> Size? {
  require start <= lines.size
  claim if result is some(end) { is_page(lines, frame, page, start, end) }
  claim if result is none {
    every end: Size {
      not is_step(lines, frame, page, start, end, can_finish, free_page)
    }
  }

  next_page = min(page + 1, free_page)
  fixed = frame.title + if page > 0 or frame.has_parent { frame.back } else { 0 }
  var size = fixed, furthest: Size? = none
  for at in start..lines.size {
    invariant size == fixed + bytes_of(lines, start, at)
    invariant every shown in start..at {
      if lines[shown].page is some(pinned) { pinned == page }
    }

    invariant if furthest is none {
      every end: Size {
        if end <= at {
          not is_step(lines, frame, page, start, end, can_finish, free_page)
        }
      }
    }

    size += lines[at].bytes

    if size > frame.limit or (lines[at].page is some(pinned) and pinned != page) { break }

    end = at + 1
    if end == lines.size or (size + frame.more <= frame.limit and can_finish[end][next_page]) {
      furthest = end
    }
  }

  furthest
}
