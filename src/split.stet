// Decides where a menu is cut into pages, from sizes and counts of routes alone. Pages count
// from 0.
//
// Filling each page in turn isn't enough. A pin or a known route may need an earlier page to end
// early, and a long choice may fit only on the last page, which has no More. So this first works
// out, from the end, which cuts leave a rest that can still be laid out, and what that can keep.

part proofs/split

// The limit, and the bytes of what a page shows besides the menu's own choices. `back` includes any
// main menu line, which is on the same pages as Back.
pub data Frame { limit: Size, title: Size, more: Size, back: Size, has_parent: Bool }

// A choice's bytes, and the page that it has to be on, if any. `kept` has the pages on which it
// would keep previous routes, and how many.
pub data Line { bytes: Size, page: Size? = none, kept: Map<Int, Size> = Map() }

pub spec fn Line.worth(self, page: Int) -> Int {
  if Int.min_value() <= page <= Int.max_value() { @kept.get(page) else 0 } else { 0 }
}

spec fn bytes_of(lines: [Line], start: Int, end: Int) -> Int {
  if 0 <= start <= end <= lines.size { lines[start..end].sum(line => line.bytes) } else { 0 }
}

// Whether `page` may show the lines from `start` up to `end`.
spec fn is_page(lines: [Line], frame: Frame, page: Int, start: Int, end: Int) -> Bool {
  if not 0 <= start < end <= lines.size { return false }
  back = if page > 0 or frame.has_parent { frame.back } else { 0 }
  more = if end < lines.size { frame.more } else { 0 }
  frame.title + bytes_of(lines, start, end) + more + back <= frame.limit
    and every at in start..end {
      if lines[at].page is some(pinned) { pinned == page }
    }
}

pub spec fn is_split(lines: [Line], frame: Frame, cuts: [Size]) -> Bool {
  cuts.size >= 2
    and cuts[0] == 0
    and cuts[cuts.size - 1] == lines.size
    and every page in 0..cuts.size - 1 { is_page(lines, frame, page, cuts[page], cuts[page + 1]) }
}

// The routes that a split keeps with the lines from `start` on.
pub spec fn kept_by(lines: [Line], cuts: [Size], start: Int) -> Int {
  if not 0 <= start <= lines.size { return 0 }
  range_list(start, lines.size).sum(at => lines[at].worth(page_at(cuts, at)))
}

pub spec fn page_at(cuts: [Size], at: Int) -> Int { cuts.count(cut => cut <= at) - 1 }

spec fn is_no_better(lines: [Line], cuts: [Size], other: [Size]) -> Bool {
  kept_by(lines, cuts, 0) <= kept_by(lines, other, 0)
    and if is_fuller(cuts, other) { kept_by(lines, cuts, 0) < kept_by(lines, other, 0) }
}

// Whether the first page that differs is longer in one split than in the other.
spec fn is_fuller(cuts: [Size], other: [Size]) -> Bool {
  any page in 1..min(cuts.size, other.size) {
    cuts[..page] == other[..page] and cuts[page] > other[page]
  }
}

// Returns where each page starts, and then where the last one ends. Of the splits that keep the
// most routes, it's the one whose early pages are the fullest.
pub fn cuts(lines: [Line], frame: Frame) -> List<Size>? {
  require not lines.is_empty()

  // Every page fits, every choice is on one page, and a pinned choice is where its pin needs it.
  claim if result is some(found) { is_split(lines, frame, found) }

  // A menu is refused only if there's no way to split it.
  claim if result is none {
    every other: List<Size> { not is_split(lines, frame, other) }
  }

  // No split keeps more routes, and none that keeps as many has fuller early pages.
  claim if result is some(found) {
    every other: List<Size> {
      if is_split(lines, frame, other) { is_no_better(lines, other, found) }
    }
  }

  most = most_kept(lines, frame)
  prove every other: List<Size> {
    if is_split(lines, frame, other) { best_from(lines, frame, 0, 0) >= 0 }
  } by {
    keeps_at_most(lines, frame, other, 0)
  }

  if most[0][0] is none { return none }

  var found: List<Size> = [0], start: Size = 0
  while start < lines.size {
    invariant found.size >= 1 and found[0] == 0 and found[found.size - 1] == start

    // Each page so far has the furthest end that still lets the most be kept.
    invariant takes_best_ends(lines, frame, found)

    best = best_page(lines, frame, most, found.size - 1, start)
      else panic("a page that can be finished has an end")
    start = best.end
    found.push(start)
  }

  prove every other: List<Size> {
    if is_split(lines, frame, other) { is_no_better(lines, other, found) }
  } by {
    best_ends_win(lines, frame, found, other)
  }

  found
}

// The page that a split puts a line on.
pub fn page_of(starts: [Size], at: Size) -> Int {
  claim result == page_at(starts, at)

  starts.count(start => start <= at) - 1
}

// The size of a line's page, if every line has a page to itself.
pub fn size_alone(lines: [Line], frame: Frame, at: Size) -> Int {
  back = if at > 0 or frame.has_parent { frame.back } else { 0 }
  more = if at < lines.size - 1 { frame.more } else { 0 }
  frame.title + lines[at].bytes + more + back
}

// The pages from this one on are all alike: they have a Back, and no pin or route needs them.
spec fn is_free(lines: [Line], page: Int) -> Bool {
  page >= 1 and every line in lines {
    (if line.page is some(pinned) { pinned < page })
      and every known, _ in line.kept { known < page }
  }
}

fn first_free_page(lines: [Line]) -> Size {
  claim is_free(lines, result)

  var free_page: Size = 1
  for line in lines {
    if line.page is some(pinned) { free_page = max(free_page, pinned + 1) }
    for known, _ in line.kept { free_page = max(free_page, known + 1) }
  }

  free_page
}

// `most[start][page]` is the most routes that the lines from `start` on can keep, from that page
// on, or none if they can't be laid out. A row's last entry stands for all of the free pages.
type Most = List<List<Int?>>

fn most_kept(lines: [Line], frame: Frame) -> Most {
  claim is_filled(lines, frame, result, 0)

  free_page = first_free_page(lines)
  var most = List.filled(lines.size, List<Int?>())
  for start in reverse 0..lines.size {
    // A row needs only the rows after it.
    invariant is_filled(lines, frame, most, start)

    most[start] = most_from(lines, frame, most, start, free_page)
  }

  most
}

fn most_from(lines: [Line], frame: Frame, most: Most, start: Size, free_page: Size) -> List<Int?> {
  proved require start < lines.size and is_free(lines, free_page)
  proved require is_filled(lines, frame, most, start + 1)
  claim is_row(lines, frame, result, start)

  var row = List<Int?>()
  for page in 0..free_page + 1 {
    invariant row.size == page

    row.push(best_page(lines, frame, most, page, start)?.kept)
  }

  row
}

// Where a page ends, and the most routes that it and the pages after it then keep.
data Page { end: Size, kept: Int }

// Of the ends that leave a rest that can be laid out, finds the furthest that keeps the most.
fn best_page(lines: [Line], frame: Frame, most: Most, page: Size, start: Size) -> Page? {
  require start < lines.size
  proved require is_filled(lines, frame, most, start + 1)
  claim stands_for(result?.kept, best_from(lines, frame, page, start))
  claim if result is some(best) { is_best_end(lines, frame, page, start, best.end) }

  fixed = frame.title + if page > 0 or frame.has_parent { frame.back } else { 0 }
  var size = fixed, kept = 0, best: Page? = none
  for at in start..lines.size {
    invariant size == fixed + bytes_of(lines, start, at)

    // No line on the page so far is pinned to another one.
    invariant every shown in start..at {
      if lines[shown].page is some(pinned) { pinned == page }
    }

    invariant kept == kept_on_page(lines, page, start, at)
    invariant is_best_so_far(lines, frame, page, start, at, best)

    size += lines[at].bytes
    if size > frame.limit or (lines[at].page is some(pinned) and pinned != page) { break }

    kept += lines[at].kept.get(page) else 0
    end = at + 1
    rest: Int? = if end == lines.size {
      0
    } else if size + frame.more <= frame.limit {
      most[end][min(page + 1, most[end].size - 1)]
    } else {
      none
    }

    proof reads_table(lines, frame, most, page + 1, end)
    prove if rest is some(later) {
      later >= 0 and best_via(lines, frame, page, start, end) == kept + later
    } else {
      best_via(lines, frame, page, start, end) == -1
    }

    if rest is some(later) and not (best is some(other) and other.kept > kept + later) {
      best = Page { end, kept: kept + later }
    }
  }

  proof is_best_of_all(lines, frame, page, start, best)
  best
}
