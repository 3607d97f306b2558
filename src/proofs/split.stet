// Why `cuts` finds the best split. Here -1 stands for lines that can't be laid out.
part of split

spec fn kept_on_page(lines: [Line], page: Int, start: Int, end: Int) -> Int {
  claim result >= 0

  if not 0 <= start <= end <= lines.size { return 0 }
  range_list(start, end).sum(at => lines[at].worth(page))
}

// The most that the lines from `start` on can keep, from `page` on, if it ends by `limit`.
spec fn best_within(lines: [Line], frame: Frame, page: Int, start: Int, limit: Int) -> Int {
  decreases (lines.size - start, limit - start)
  claim result >= -1

  if start >= lines.size { return 0 }
  if limit <= start { return -1 }
  shorter = best_within(lines, frame, page, start, limit - 1)
  if not is_page(lines, frame, page, start, limit) { return shorter }
  rest = best_within(lines, frame, page + 1, limit, lines.size)
  if rest < 0 { shorter } else { max(shorter, kept_on_page(lines, page, start, limit) + rest) }
}

spec fn best_from(lines: [Line], frame: Frame, page: Int, start: Int) -> Int {
  best_within(lines, frame, page, start, lines.size)
}

// The same, if the page ends exactly at `end`.
spec fn best_via(lines: [Line], frame: Frame, page: Int, start: Int, end: Int) -> Int {
  rest = best_from(lines, frame, page + 1, end)
  if rest < 0 or not is_page(lines, frame, page, start, end) { return -1 }
  kept_on_page(lines, page, start, end) + rest
}

proof fn is_largest(lines: [Line], frame: Frame, page: Int, start: Int, limit: Int) {
  require 0 <= start < lines.size and start <= limit
  decreases limit - start
  claim every end in start + 1..=limit {
    best_via(lines, frame, page, start, end) <= best_within(lines, frame, page, start, limit)
  }

  claim best_within(lines, frame, page, start, limit) == -1 or any end in start + 1..=limit {
    best_via(lines, frame, page, start, end) == best_within(lines, frame, page, start, limit)
  }

  if limit > start { is_largest(lines, frame, page, start, limit - 1) }
}

proof fn free_pages_are_alike(
  lines: [Line],
  frame: Frame,
  free: Int,
  page: Int,
  start: Int,
  limit: Int,
) {
  require is_free(lines, free) and free <= page
  decreases (lines.size - start, limit - start)
  claim best_within(lines, frame, page, start, limit)
    == best_within(lines, frame, free, start, limit)

  if start < lines.size and start < limit {
    free_pages_are_alike(lines, frame, free, page, start, limit - 1)
    if is_page(lines, frame, page, start, limit) {
      free_pages_are_alike(lines, frame, free, page + 1, limit, lines.size)
      free_pages_are_alike(lines, frame, free, free + 1, limit, lines.size)
      prove every at in start..limit { lines[at].worth(page) == 0 and lines[at].worth(free) == 0 }
    }
  }
}

spec fn stands_for(kept: Int?, best: Int) -> Bool {
  if kept is some(routes) { routes == best and best >= 0 } else { best == -1 }
}

spec fn is_row(lines: [Line], frame: Frame, row: [Int?], start: Int) -> Bool {
  is_free(lines, row.size - 1)
    and every page in 0..row.size { stands_for(row[page], best_from(lines, frame, page, start)) }
}

// Whether the table is right for the lines from `from` on.
spec fn is_filled(lines: [Line], frame: Frame, most: Most, from: Int) -> Bool {
  0 <= from
    and most.size == lines.size
    and every start in from..lines.size { is_row(lines, frame, most[start], start) }
}

proof fn reads_table(lines: [Line], frame: Frame, most: Most, page: Int, start: Int) {
  require 0 <= page and is_filled(lines, frame, most, start)
  claim if start < lines.size {
    most[start].size >= 1
      and stands_for(
        most[start][min(page, most[start].size - 1)],
        best_from(lines, frame, page, start),
      )
  }

  if start < lines.size and page >= most[start].size {
    free_pages_are_alike(lines, frame, most[start].size - 1, page, start, lines.size)
  }
}

// Whether this is the furthest of the best ends up to `limit`.
spec fn is_best_so_far(
  lines: [Line],
  frame: Frame,
  page: Int,
  start: Int,
  limit: Int,
  best: Page?,
) -> Bool {
  match best {
    none => every end in start + 1..=limit { best_via(lines, frame, page, start, end) == -1 }
    some(found) => start < found.end <= limit
      and found.kept >= 0
      and best_via(lines, frame, page, start, found.end) == found.kept
      and every end in start + 1..=limit {
        best_via(lines, frame, page, start, end) <= found.kept - if end > found.end { 1 } else { 0 }
      }
  }
}

spec fn is_best_end(lines: [Line], frame: Frame, page: Int, start: Int, end: Int) -> Bool {
  best = best_from(lines, frame, page, start)
  is_page(lines, frame, page, start, end)
    and best >= 0
    and best_via(lines, frame, page, start, end) == best
    and every later in end + 1..=lines.size { best_via(lines, frame, page, start, later) < best }
}

proof fn is_best_of_all(lines: [Line], frame: Frame, page: Int, start: Int, best: Page?) {
  require 0 <= start < lines.size and is_best_so_far(lines, frame, page, start, lines.size, best)
  claim stands_for(best?.kept, best_from(lines, frame, page, start))
  claim if best is some(found) { is_best_end(lines, frame, page, start, found.end) }

  is_largest(lines, frame, page, start, lines.size)
}

spec fn takes_best_ends(lines: [Line], frame: Frame, cuts: [Size]) -> Bool {
  every page in 0..cuts.size - 1 { is_best_end(lines, frame, page, cuts[page], cuts[page + 1]) }
}

proof fn is_on_page(lines: [Line], frame: Frame, cuts: [Size], page: Int, at: Int) {
  require is_split(lines, frame, cuts) and 0 <= page < cuts.size - 1
  require cuts[page] <= at < cuts[page + 1]
  claim page_at(cuts, at) == page

  prove every low in 0..=page { cuts[low] <= at }
  prove every high in page + 1..cuts.size { cuts[high] > at }

  prove cuts[page + 1..].count(cut => cut <= at) == 0
}

proof fn adds_page(lines: [Line], frame: Frame, cuts: [Size], page: Int) {
  require is_split(lines, frame, cuts) and 0 <= page < cuts.size - 1
  claim is_page(lines, frame, page, cuts[page], cuts[page + 1])
  claim kept_by(lines, cuts, cuts[page])
    == kept_on_page(lines, page, cuts[page], cuts[page + 1]) + kept_by(lines, cuts, cuts[page + 1])

  prove every at in cuts[page]..cuts[page + 1] { page_at(cuts, at) == page } by {
    is_on_page(lines, frame, cuts, page, at)
  }
}

// No split keeps more than the best, from any of its pages on.
proof fn keeps_at_most(lines: [Line], frame: Frame, cuts: [Size], page: Int) {
  require is_split(lines, frame, cuts) and 0 <= page < cuts.size
  decreases cuts.size - page
  claim 0 <= kept_by(lines, cuts, cuts[page]) <= best_from(lines, frame, page, cuts[page])
  claim if page < cuts.size - 1 {
    kept_by(lines, cuts, cuts[page]) <= best_via(lines, frame, page, cuts[page], cuts[page + 1])
  }

  if page < cuts.size - 1 {
    keeps_at_most(lines, frame, cuts, page + 1)
    adds_page(lines, frame, cuts, page)
    is_largest(lines, frame, page, cuts[page], lines.size)
  }
}

proof fn keeps_the_most(lines: [Line], frame: Frame, cuts: [Size], page: Int) {
  require is_split(lines, frame, cuts) and takes_best_ends(lines, frame, cuts)
  require 0 <= page < cuts.size
  decreases cuts.size - page
  claim kept_by(lines, cuts, cuts[page]) == best_from(lines, frame, page, cuts[page])

  if page < cuts.size - 1 {
    keeps_the_most(lines, frame, cuts, page + 1)
    adds_page(lines, frame, cuts, page)
  }
}

// A split that first differs by going further, with its cut number `fuller`, keeps less.
proof fn fuller_keeps_less(
  lines: [Line],
  frame: Frame,
  best: [Size],
  other: [Size],
  fuller: Int,
  page: Int,
) {
  require is_split(lines, frame, best) and takes_best_ends(lines, frame, best)
  require is_split(lines, frame, other) and 0 <= page < fuller < min(best.size, other.size)
  require other[..fuller] == best[..fuller] and other[fuller] > best[fuller]
  decreases fuller - page
  claim kept_by(lines, other, other[page]) < kept_by(lines, best, best[page])

  adds_page(lines, frame, other, page)
  if page + 1 < fuller {
    fuller_keeps_less(lines, frame, best, other, fuller, page + 1)
  } else {
    keeps_at_most(lines, frame, other, page)
    keeps_the_most(lines, frame, best, page)
  }
}

proof fn best_ends_win(lines: [Line], frame: Frame, best: [Size], other: [Size]) {
  require is_split(lines, frame, best) and takes_best_ends(lines, frame, best)
  require is_split(lines, frame, other)
  claim is_no_better(lines, other, best)

  keeps_at_most(lines, frame, other, 0)
  keeps_the_most(lines, frame, best, 0)
  prove every fuller in 1..min(other.size, best.size) {
    if other[..fuller] == best[..fuller] and other[fuller] > best[fuller] {
      kept_by(lines, other, 0) < kept_by(lines, best, 0)
    }
  } by {
    fuller_keeps_less(lines, frame, best, other, fuller, 0)
  }
}
