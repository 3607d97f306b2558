// Chooses the split of every menu, so that the whole tree keeps the most previous routes.
//
// A route is kept if each of its choices is on the page that its Mores lead to. So each choice is
// first given, for each page, the most that it and the menus below it would keep there.
part proofs/steering

import ./pack { more_key }
import ./split { Frame, Line, is_split, kept_by, page_at, page_of }
import ./walker { Route }

// A menu, with the sizes that it has in one language. There's an entry and a line for each choice.
pub type Outline {
  pub readonly entries: List<Entry>,
  pub readonly lines: List<Line>,
  pub readonly frame: Frame,
  pub readonly unsteered: List<Size>,  // Its cuts if there's no previous pack.
  pub readonly is_resplit: Bool,       // Whether it gets those cuts anyway.
}
  claim @entries.size == @lines.size and is_split(@lines, @frame, @unsteered)

pub data Entry { key: Text, target: Target }
pub type Target = action(Text) | menu(Outline)

pub fn Outline.new(
  take entries: List<Entry>,
  take lines: List<Line>,
  frame: Frame,
  take unsteered: List<Size>,
  is_resplit: Bool,
) -> Outline {
  proved require entries.size == lines.size and is_split(lines, frame, unsteered)

  Outline { entries, lines, frame, unsteered, is_resplit }
}

// A menu's cuts, and a plan for each of its choices. An action's is empty.
pub data Plan { cuts: List<Size> = [], below: List<Plan> = [] }

// Whether every menu fits and keeps its pins, and each one that's resplit has its unsteered cuts.
pub spec fn is_allowed(menu: Outline, plan: Plan) -> Bool {
  is_split(menu.lines, menu.frame, plan.cuts)
    and (if menu.is_resplit { plan.cuts == menu.unsteered })
    and plan.below.size == menu.entries.size
    and every at, entry in menu.entries {
      if entry.target is :menu(inner) { is_allowed(inner, plan.below[at]) }
    }
}

// Whether a customer on this page, who presses the keys from `from` on, starts the action with the
// last of them. Back and the main menu line don't count as keys here.
pub spec fn reaches(
  menu: Outline,
  plan: Plan,
  page: Int,
  keys: [Text],
  from: Int,
  action: Str,
) -> Bool {
  decreases keys.size - from

  key = keys.get(from) else return false
  if key == more_key { return reaches(menu, plan, page + 1, keys, from + 1, action) }
  at = menu.entries.find_where(entry => entry.key == key) else return false
  below = plan.below.get(at) else return false
  page_at(plan.cuts, at) == page and match menu.entries[at].target {
    :action(name) => name == action and from + 1 == keys.size
    :menu(inner) => reaches(inner, below, 0, keys, from + 1, action)
  }
}

pub spec fn routes_kept(home: Outline, plan: Plan, routes: [Route]) -> Int {
  routes.count(route => reaches(home, plan, 0, route.keys, 0, route.action))
}

pub fn best_plan(home: Outline, routes: [Route]) -> Plan {
  claim is_allowed(home, result)

  // No other layout that fits, and obeys the pins and resplit, keeps more routes.
  claim every other: Plan {
    if is_allowed(home, other) {
      routes_kept(home, other, routes) <= routes_kept(home, result, routes)
    }
  }

  trails = routes.map(route => Trail { keys: route.keys, action: route.action })

  steer(home, trails, 0).plan
}

// A borrowed route, so that no keys are copied at each level of the tree.
data Trail { keys: [Text], action: Str }

// A choice's position in its menu, and a page that it might be on.
data Place { at: Size, page: Size }

data Steered { plan: Plan, kept: Size }

// The choice that the keys from `from` on make, and the page that they look for it on. No choice
// has Back's key, so a route that presses it gets no further. Nor does one that presses the main
// menu line, since a choice with that key can only be on the first screen.
fn Outline.place_of(self, keys: [Text], from: Size) -> Place? {
  rest = try keys.slice(from, keys.size)
  page = try rest.find_where(key => key != more_key)
  Place { at: try @entries.find_where(entry => entry.key == rest[page]), page }
}

// The first `from` keys of each trail lead to this menu.
fn steer(menu: Outline, trails: [Trail], from: Size) -> Steered {
  claim is_best(menu, trails, from, result)

  options = steer_choices(menu, trails, from)
  lines = weigh(menu.lines, options)
  prove every other: List<Size> {
    is_split(lines, menu.frame, other) == is_split(menu.lines, menu.frame, other)
  }

  cuts = if menu.is_resplit or trails.is_empty() {
    copy menu.unsteered
  } else {
    split.cuts(lines, menu.frame) else panic("routes don't change which splits fit")
  }

  prove is_best_split(menu, trails, lines, cuts)
  var below = List<Plan>(), kept: Size = 0
  for at, entry in menu.entries {
    invariant below.size == at
    invariant kept == range_list(0, at).sum(done => lines[done].worth(page_at(cuts, done)))
    invariant every done in 0..at {
      is_chosen(menu, trails, from, lines, cuts, done, below[done])
    }

    place = Place { at, page: page_of(cuts, at) }
    chosen = options.get(place) else steer_target(entry.target, [], 0)
    proof chooses(menu, trails, from, options, lines, cuts, place, chosen)
    below.push(chosen.plan)
    kept += chosen.kept
  }

  best = Steered { plan: Plan { cuts, below }, kept }
  proof best_parts_win(menu, trails, from, options, lines, best)
  best
}

// The best that can be done below each choice, for each page that a trail looks for it on.
fn steer_choices(menu: Outline, trails: [Trail], from: Size) -> Map<Place, Steered> {
  claim are_options(menu, trails, from, result)

  var options = Map<Place, Steered>()
  groups = trails.group_by(trail => menu.place_of(trail.keys, from))
  for wanted, group in groups {
    invariant every place: Place {
      if groups.has(place) and not _rest.has(place) { options.has(place) }
    }

    place = wanted else continue
    best = steer_target(menu.entries[place.at].target, group, from + place.page + 1)
    proof group_is_option(menu, trails, from, place, group, best)
    options[place] = best
  }

  options
}

fn weigh(plain: [Line], options: Map<Place, Steered>) -> List<Line> {
  claim are_weighed(result, plain, options)

  var lines = plain.map(line => Line { bytes: line.bytes, page: line.page })
  for place, best in options {
    invariant every other: Place {
      if other.at < lines.size {
        lines[other.at].kept.get(other.page)
          == if _rest.has(other) { none } else { options.get(other)?.kept }
      }
    }

    lines[place.at].kept[place.page] = best.kept
  }

  lines
}

fn steer_target(target: Target, trails: [Trail], from: Size) -> Steered {
  claim is_best_below(target, trails, from, result)

  match target {
    :menu(inner) => steer(inner, trails, from)
    :action(name) => Steered {
      plan: Plan {},
      kept: trails.count(trail => trail.keys.size == from and trail.action == name),
    }
  }
}
