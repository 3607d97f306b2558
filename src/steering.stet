// Chooses the split of every menu, so that the whole tree keeps the most previous routes.
//
// A route is kept if each of its choices is on the page that its Mores lead to. So each choice is
// first given, for each page, the most that it and the menus below it would keep there.
import ./pack { more_key }
import ./split { Frame, Line, is_split, page_of }
import ./walker { Route }

// A menu, with the sizes that it has in one language. There's an entry and a line for each choice.
pub type Outline {
  pub readonly entries: List<Entry>,
  pub readonly lines: List<Line>,
  pub readonly frame: Frame,
  pub readonly unsteered: List<Size>,  // Its cuts if there's no previous pack.
  pub readonly is_resplit: Bool,       // Whether it gets those cuts anyway.
}
  claim @entries.size == @lines.size and is_split(@lines, @frame, @unsteered)

pub data Entry { key: Text, target: Target }
pub type Target = action(Text) | menu(Outline)

pub fn Outline.new(
  take entries: List<Entry>,
  take lines: List<Line>,
  frame: Frame,
  take unsteered: List<Size>,
  is_resplit: Bool,
) -> Outline {
  proved require entries.size == lines.size and is_split(lines, frame, unsteered)

  Outline { entries, lines, frame, unsteered, is_resplit }
}

// A menu's cuts, and a plan for each of its choices. An action's is empty.
pub data Plan { cuts: List<Size> = [], below: List<Plan> = [] }

pub fn best_plan(home: Outline, routes: [Route]) -> Plan {
  steer(home, routes.map(route => Trail { keys: route.keys, action: route.action }), 0).plan
}

// A borrowed route, so that no keys are copied at each level of the tree.
data Trail { keys: [Text], action: Str }

// A choice's position in its menu, and a page that it might be on.
data Place { at: Size, page: Size }

data Steered { plan: Plan, kept: Size }

// The choice that the keys from `from` on make, and the page that they look for it on. No choice
// has Back's key, so a route that presses it gets no further.
fn Outline.place_of(self, keys: [Text], from: Int) -> Place? {
  rest = try keys.slice(from, keys.size)
  page = try rest.find_where(key => key != more_key)
  Place { at: try @entries.find_where(entry => entry.key == rest[page]), page }
}

// The first `from` keys of each trail lead to this menu.
fn steer(menu: Outline, trails: [Trail], from: Int) -> Steered {
  var lines = menu.lines.map(line => Line { bytes: line.bytes, page: line.page })
  var plans = Map<Place, Plan>()
  for wanted, group in trails.group_by(trail => menu.place_of(trail.keys, from)) {
    place = wanted else continue
    best = steer_target(menu.entries[place.at].target, group, from + place.page + 1)
    lines[place.at].kept[place.page] = best.kept
    plans[place] = best.plan
  }

  cuts = if menu.is_resplit or trails.is_empty() {
    copy menu.unsteered
  } else {
    split.cuts(lines, menu.frame) else panic("routes don't change which splits fit")
  }

  var below = List<Plan>(), kept: Size = 0
  for at, entry in menu.entries {
    page = page_of(cuts, at)
    below.push(plans.get(Place { at, page }) else steer_target(entry.target, [], 0).plan)
    kept += lines[at].kept_on(page)
  }

  Steered { plan: Plan { cuts, below }, kept }
}

fn steer_target(target: Target, trails: [Trail], from: Int) -> Steered {
  match target {
    :menu(inner) => steer(inner, trails, from)
    :action(name) => Steered {
      plan: Plan {},
      kept: trails.count(trail => trail.keys.size == from and trail.action == name),
    }
  }
}
