// Decides where a menu is cut into pages, from sizes and counts of routes alone. Pages count
// from 0.
//
// Filling each page in turn isn't enough. A pin or a known route may need an earlier page to end
// early, and a long choice may fit only on the last page, which has no More. So this first works
// out, from the end, which cuts leave a rest that can still be laid out, and what that can keep.

// The limit, and the bytes of what a page shows besides the menu's own choices.
pub data Frame { limit: Size, title: Size, more: Size, back: Size, has_parent: Bool }

// A choice's bytes, and the page that it has to be on, if any. `kept` has the pages on which it
// would keep previous routes, and how many.
pub data Line { bytes: Size, page: Size? = none, kept: Map<Int, Size> = Map() }

pub fn Line.kept_on(self, page: Int) -> Size { @kept.get(page) else 0 }

spec fn bytes_of(lines: [Line], start: Int, end: Int) -> Int {
  if 0 <= start <= end <= lines.size { lines[start..end].sum(line => line.bytes) } else { 0 }
}

// Whether `page` may show the lines from `start` up to `end`.
spec fn is_page(lines: [Line], frame: Frame, page: Int, start: Int, end: Int) -> Bool {
  if not 0 <= start < end <= lines.size { return false }
  back = if page > 0 or frame.has_parent { frame.back } else { 0 }
  more = if end < lines.size { frame.more } else { 0 }
  frame.title + bytes_of(lines, start, end) + more + back <= frame.limit
    and every at in start..end {
      if lines[at].page is some(pinned) { pinned == page }
    }
}

pub spec fn is_split(lines: [Line], frame: Frame, cuts: [Size]) -> Bool {
  cuts.size >= 2
    and cuts[0] == 0
    and cuts[cuts.size - 1] == lines.size
    and every page in 0..cuts.size - 1 { is_page(lines, frame, page, cuts[page], cuts[page + 1]) }
}

// Returns where each page starts, and then where the last one ends. Of the splits that keep the
// most routes, it's the one whose early pages are the fullest.
pub fn cuts(lines: [Line], frame: Frame) -> List<Size>? {
  require not lines.is_empty()

  // Every page fits, every choice is on one page, and a pinned choice is where its pin needs it.
  claim if result is some(found) { is_split(lines, frame, found) }

  // A menu is refused only if there's no way to split it.
  claim if result is none {
    every other: List<Size> { not is_split(lines, frame, other) }
  }

  most = most_kept(lines, frame)
  if most[0][0] is none { return none }

  var found: List<Size> = [0], start: Size = 0
  while start < lines.size {
    best = best_page(lines, frame, most, found.size - 1, start)
      else panic("a page that can be finished has an end")
    start = best.end
    found.push(start)
  }

  found
}

// The page that a split puts a line on.
pub fn page_of(starts: [Size], at: Size) -> Int { starts.count(start => start <= at) - 1 }

// The size of a line's page, if every line has a page to itself.
pub fn size_alone(lines: [Line], frame: Frame, at: Size) -> Int {
  back = if at > 0 or frame.has_parent { frame.back } else { 0 }
  more = if at < lines.size - 1 { frame.more } else { 0 }
  frame.title + lines[at].bytes + more + back
}

// The pages from this one on are all alike: they have a Back, and no pin or route needs them.
spec fn is_free(lines: [Line], page: Int) -> Bool {
  page >= 1 and every line in lines {
    (if line.page is some(pinned) { pinned < page })
      and every known, _ in line.kept { known < page }
  }
}

fn first_free_page(lines: [Line]) -> Size {
  claim is_free(lines, result)

  var free_page: Size = 1
  for line in lines {
    if line.page is some(pinned) { free_page = max(free_page, pinned + 1) }
    for known, _ in line.kept { free_page = max(free_page, known + 1) }
  }

  free_page
}

// `most[start][page]` is the most routes that the lines from `start` on can keep, from that page
// on, or none if they can't be laid out. A row's last entry stands for all of the free pages.
type Most = List<List<Int?>>

fn most_kept(lines: [Line], frame: Frame) -> Most {
  free_page = first_free_page(lines)
  var most = List.filled(lines.size, List<Int?>())
  for start in reverse 0..lines.size {
    row = List.filled_by(free_page + 1, page => best_page(lines, frame, most, page, start)?.kept)
    most[start] = row
  }

  most
}

// Where a page ends, and the most routes that it and the pages after it then keep.
data Page { end: Size, kept: Int }

// Of the ends that leave a rest that can be laid out, finds the furthest that keeps the most.
fn best_page(lines: [Line], frame: Frame, most: Most, page: Size, start: Size) -> Page? {
  require start <= lines.size
  claim if result is some(best) { is_page(lines, frame, page, start, best.end) }

  fixed = frame.title + if page > 0 or frame.has_parent { frame.back } else { 0 }
  var size = fixed, kept = 0, best: Page? = none
  for at in start..lines.size {
    invariant size == fixed + bytes_of(lines, start, at)
    invariant every shown in start..at {
      if lines[shown].page is some(pinned) { pinned == page }
    }

    size += lines[at].bytes
    if size > frame.limit or (lines[at].page is some(pinned) and pinned != page) { break }

    kept += lines[at].kept_on(page)
    end = at + 1
    rest: Int? = if end == lines.size {
      0
    } else if size + frame.more <= frame.limit {
      most[end][min(page + 1, most[end].size - 1)]
    } else {
      none
    }

    if rest is some(later) and not (best is some(other) and other.kept > kept + later) {
      best = Page { end, kept: kept + later }
    }
  }

  best
}
