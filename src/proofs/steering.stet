// Why the best splits of the parts make the best layout of the whole.
part of steering

spec fn kept_in(menu: Outline, plan: Plan, trails: [Trail], from: Int) -> Int {
  trails.count(trail => reaches(menu, plan, 0, trail.keys, from, trail.action))
}

spec fn is_best(menu: Outline, trails: [Trail], from: Int, best: Steered) -> Bool {
  is_allowed(menu, best.plan)
    and best.kept == kept_in(menu, best.plan, trails, from)
    and every other: Plan {
      if is_allowed(menu, other) { kept_in(menu, other, trails, from) <= best.kept }
    }
}

// The same three, for a choice that has just been pressed.
spec fn is_allowed_below(target: Target, plan: Plan) -> Bool {
  if target is :menu(inner) { is_allowed(inner, plan) }
}

spec fn ends_well(target: Target, plan: Plan, trail: Trail, from: Int) -> Bool {
  match target {
    :action(name) => name == trail.action and from == trail.keys.size
    :menu(inner) => reaches(inner, plan, 0, trail.keys, from, trail.action)
  }
}

spec fn kept_below(target: Target, plan: Plan, trails: [Trail], from: Int) -> Int {
  trails.count(trail => ends_well(target, plan, trail, from))
}

spec fn is_best_below(target: Target, trails: [Trail], from: Int, best: Steered) -> Bool {
  is_allowed_below(target, best.plan)
    and best.kept == kept_below(target, best.plan, trails, from)
    and every other: Plan {
      if is_allowed_below(target, other) { kept_below(target, other, trails, from) <= best.kept }
    }
}

spec fn goes_by(menu: Outline, trail: Trail, from: Size, at: Int, page: Int) -> Bool {
  menu.place_of(trail.keys, from) is some(place) and place.at == at and place.page == page
}

spec fn is_kept_at(
  menu: Outline,
  trail: Trail,
  from: Size,
  at: Int,
  page: Int,
  below: Plan,
) -> Bool {
  0 <= at < menu.entries.size
    and goes_by(menu, trail, from, at, page)
    and ends_well(menu.entries[at].target, below, trail, from + page + 1)
}

// What a choice keeps on a page, with this plan for what's below it.
spec fn kept_at(
  menu: Outline,
  trails: [Trail],
  from: Size,
  at: Int,
  page: Int,
  below: Plan,
) -> Int {
  trails.count(trail => is_kept_at(menu, trail, from, at, page, below))
}

spec fn is_option(menu: Outline, trails: [Trail], from: Size, place: Place, best: Steered) -> Bool {
  place.at < menu.entries.size
    and is_allowed_below(menu.entries[place.at].target, best.plan)
    and best.kept == kept_at(menu, trails, from, place.at, place.page, best.plan)
    and every other: Plan {
      if is_allowed_below(menu.entries[place.at].target, other) {
        kept_at(menu, trails, from, place.at, place.page, other) <= best.kept
      }
    }
}

spec fn are_options(
  menu: Outline,
  trails: [Trail],
  from: Size,
  options: Map<Place, Steered>,
) -> Bool {
  every place, best in options { is_option(menu, trails, from, place, best) }
    and every trail in trails {
      if menu.place_of(trail.keys, from) is some(place) { options.has(place) }
    }
}

spec fn have_same_sizes(lines: [Line], plain: [Line]) -> Bool {
  lines.size == plain.size and every at, line in lines {
    line.bytes == plain[at].bytes and line.page == plain[at].page
  }
}

spec fn are_weighed(lines: [Line], plain: [Line], options: Map<Place, Steered>) -> Bool {
  have_same_sizes(lines, plain) and every place: Place {
    if place.at < lines.size {
      lines[place.at].kept.get(place.page) == options.get(place)?.kept
    }
  }
}

spec fn is_best_split(menu: Outline, trails: [Trail], lines: [Line], cuts: [Size]) -> Bool {
  is_split(menu.lines, menu.frame, cuts)
    and (if menu.is_resplit { cuts == menu.unsteered })
    and (menu.is_resplit or trails.size == 0 or every other: List<Size> {
      if is_split(menu.lines, menu.frame, other) {
        kept_by(lines, other, 0) <= kept_by(lines, cuts, 0)
      }
    })
}

// Whether this plan for what's below a choice keeps all that its line was worth.
spec fn is_chosen(
  menu: Outline,
  trails: [Trail],
  from: Size,
  lines: [Line],
  cuts: [Size],
  at: Int,
  below: Plan,
) -> Bool {
  0 <= at < min(menu.entries.size, lines.size)
    and is_allowed_below(menu.entries[at].target, below)
    and kept_at(menu, trails, from, at, page_at(cuts, at), below)
      == lines[at].worth(page_at(cuts, at))
}

proof fn group_is_option(
  menu: Outline,
  trails: [Trail],
  from: Size,
  place: Place,
  group: [Trail],
  best: Steered,
) {
  require place.at < menu.entries.size
  require identical(group, trails.filter(trail => menu.place_of(trail.keys, from) == place))
  require is_best_below(menu.entries[place.at].target, group, from + place.page + 1, best)
  claim is_option(menu, trails, from, place, best)

  prove every below: Plan {
    kept_at(menu, trails, from, place.at, place.page, below)
      == kept_below(menu.entries[place.at].target, below, group, from + place.page + 1)
  }
}

proof fn chooses(
  menu: Outline,
  trails: [Trail],
  from: Size,
  options: Map<Place, Steered>,
  lines: [Line],
  cuts: [Size],
  place: Place,
  chosen: Steered,
) {
  require are_options(menu, trails, from, options) and are_weighed(lines, menu.lines, options)
  require place.at < menu.entries.size and place.page == page_at(cuts, place.at)
  require if options.get(place) is some(best) {
    identical(chosen, best)
  } else {
    chosen.kept == 0 and is_allowed_below(menu.entries[place.at].target, chosen.plan)
  }

  claim is_chosen(menu, trails, from, lines, cuts, place.at, chosen.plan)
  claim chosen.kept == lines[place.at].worth(place.page)
}

proof fn presses_more(menu: Outline, plan: Plan, trail: Trail, from: Size, count: Int) {
  require 0 <= count and from + count <= trail.keys.size
  require every at in from..from + count { trail.keys[at] == more_key }
  decreases count
  claim reaches(menu, plan, 0, trail.keys, from, trail.action)
    == reaches(menu, plan, count, trail.keys, from + count, trail.action)

  if count > 0 { presses_more(menu, plan, trail, from, count - 1) }
}

// A trail is kept by the one choice that it makes here, or by none.
proof fn has_one_choice(menu: Outline, plan: Plan, trail: Trail, from: Size) {
  require plan.below.size == menu.entries.size
  claim reaches(menu, plan, 0, trail.keys, from, trail.action)
    == (menu.place_of(trail.keys, from) is some(place)
      and is_kept_at(
        menu,
        trail,
        from,
        place.at,
        page_at(plan.cuts, place.at),
        plan.below[place.at],
      ))

  if from <= trail.keys.size {
    count = trail.keys[from..].find_where(key => key != more_key) else trail.keys.size - from

    presses_more(menu, plan, trail, from, count)
  }
}

spec fn kept_by_choices(menu: Outline, plan: Plan, trails: [Trail], from: Size, count: Int) -> Int {
  if not 0 <= count <= plan.below.size { return 0 }
  range_list(0, count)
    .sum(at => kept_at(menu, trails, from, at, page_at(plan.cuts, at), plan.below[at]))
}

proof fn counts_last_trail(menu: Outline, plan: Plan, trails: [Trail], from: Size, count: Int) {
  require trails.size > 0 and 0 <= count <= plan.below.size
  decreases count
  claim kept_by_choices(menu, plan, trails, from, count)
    == kept_by_choices(menu, plan, trails[..trails.size - 1], from, count)
      + if menu.place_of(trails[trails.size - 1].keys, from) is some(place)
          and place.at < count
          and is_kept_at(
            menu,
            trails[trails.size - 1],
            from,
            place.at,
            page_at(plan.cuts, place.at),
            plan.below[place.at],
          ) {
            1
          } else {
            0
          }

  if count > 0 {
    at = count - 1
    page = page_at(plan.cuts, at)
    earlier = trails[..trails.size - 1]
    counts_last_trail(menu, plan, trails, from, at)
    prove kept_at(menu, trails, from, at, page, plan.below[at])
      == kept_at(menu, earlier, from, at, page, plan.below[at])
        + if is_kept_at(menu, trails[trails.size - 1], from, at, page, plan.below[at]) {
          1
        } else {
          0
        }
  }
}

// What a menu keeps is the sum of what its choices keep.
proof fn adds_choices(menu: Outline, plan: Plan, trails: [Trail], from: Size) {
  require plan.below.size == menu.entries.size
  decreases trails.size
  claim kept_in(menu, plan, trails, from)
    == kept_by_choices(menu, plan, trails, from, plan.below.size)

  if trails.size > 0 {
    adds_choices(menu, plan, trails[..trails.size - 1], from)
    has_one_choice(menu, plan, trails[trails.size - 1], from)
    counts_last_trail(menu, plan, trails, from, plan.below.size)
  }
}

proof fn worth_is_a_bound(
  menu: Outline,
  trails: [Trail],
  from: Size,
  options: Map<Place, Steered>,
  lines: [Line],
  plan: Plan,
  at: Size,
) {
  require are_options(menu, trails, from, options) and are_weighed(lines, menu.lines, options)
  require is_allowed(menu, plan) and at < menu.entries.size
  claim kept_at(menu, trails, from, at, page_at(plan.cuts, at), plan.below[at])
    <= lines[at].worth(page_at(plan.cuts, at))

  place = Place { at, page: page_at(plan.cuts, at) }
  prove lines[at].kept.get(place.page) == options.get(place)?.kept
}

proof fn keeps_at_most(
  menu: Outline,
  trails: [Trail],
  from: Size,
  options: Map<Place, Steered>,
  lines: [Line],
  plan: Plan,
) {
  require are_options(menu, trails, from, options) and are_weighed(lines, menu.lines, options)
  require is_allowed(menu, plan)
  claim kept_in(menu, plan, trails, from) <= kept_by(lines, plan.cuts, 0)

  adds_choices(menu, plan, trails, from)
  prove every at in 0..lines.size {
    kept_at(menu, trails, from, at, page_at(plan.cuts, at), plan.below[at])
      <= lines[at].worth(page_at(plan.cuts, at))
  } by {
    worth_is_a_bound(menu, trails, from, options, lines, plan, at)
  }
}

proof fn best_parts_win(
  menu: Outline,
  trails: [Trail],
  from: Size,
  options: Map<Place, Steered>,
  lines: [Line],
  best: Steered,
) {
  require are_options(menu, trails, from, options) and are_weighed(lines, menu.lines, options)
  require is_best_split(menu, trails, lines, best.plan.cuts)
  require best.kept == kept_by(lines, best.plan.cuts, 0) and best.plan.below.size == lines.size
  require every at, below in best.plan.below {
    is_chosen(menu, trails, from, lines, best.plan.cuts, at, below)
  }

  claim is_best(menu, trails, from, best)

  adds_choices(menu, best.plan, trails, from)
  prove kept_by_choices(menu, best.plan, trails, from, lines.size)
    == kept_by(lines, best.plan.cuts, 0)
  prove every other: Plan {
    if is_allowed(menu, other) { kept_in(menu, other, trails, from) <= best.kept }
  } by {
    keeps_at_most(menu, trails, from, options, lines, other)
  }
}
