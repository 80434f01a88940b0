// Finds the cheapest way for a firm to move one load of steam to each junction.
import ./firms { Firm }
import ./grid { Junction, junction_count }
import ./pipes { Tariff }

// A passage through one pipe. `line` is that pipe's place in the town's list.
pub data Hop { line: Size, owner: Firm, tariff: Tariff, from: Junction, to: Junction }

pub fn Hop.cost(self, firm: Firm) -> Int {
  if @owner == firm { @tariff.pumping } else { @tariff.pumping + @tariff.toll }
}

// Each hop begins where the one before it ended.
pub spec fn is_walk(hops: [Hop], start: Junction, end: Junction) -> Bool {
  if hops.size == 0 { return start == end }
  hops[0].from == start
    and hops[hops.size - 1].to == end
    and every i in 1..hops.size { hops[i - 1].to == hops[i].from }
}

pub spec fn walk_pumping(hops: [Hop]) -> Int { hops.sum(hop => hop.tariff.pumping) }

pub spec fn walk_tolls(hops: [Hop], firm: Firm) -> Int {
  hops.sum(hop => if hop.owner != firm { hop.tariff.toll } else { 0 })
}

pub spec fn walk_cost(hops: [Hop], firm: Firm) -> Int {
  walk_pumping(hops) + walk_tolls(hops, firm)
}

pub type Route {
  pub readonly firm: Firm,
  pub readonly start: Junction,
  pub readonly end: Junction,
  pub readonly hops: List<Hop>,
  pub readonly cost: Int,
}
  claim is_walk(@hops, @start, @end)
  claim @cost == walk_cost(@hops, @firm) and @cost >= 0
  // A route never comes back to a junction, so it can't use a pipe twice.
  claim every j in 0..@hops.size {
    every i in 0..j { @hops[i].from != @hops[j].to and @hops[i].to != @hops[j].to }
  }

fn Route.followed_by(self, hop: Hop) -> Route {
  proved require hop.from == @end
  proved require every earlier in @hops { earlier.from != hop.to and earlier.to != hop.to }

  Route { ..self, end: hop.to, hops: @hops + [hop], cost: @cost + hop.cost(@firm) }
}

// Returns the cheapest route to each junction, or none where the open hops don't lead.
pub fn cheapest_routes(firm: Firm, start: Junction, open: [Hop]) -> List<Route?> {
  claim terminates
  claim never panics
  claim are_routes(result, firm, start, open)
  claim is_settled(result, firm, start, open)

  var best: List<Route?> = List.filled(junction_count, none)
  best[start] = Route { firm, start, end: start, hops: [], cost: 0 }

  // This is Bellman and Ford's method: take every shortcut, until a whole pass finds none.
  loop {
    decreases (unreached(best), total_cost(best))
    invariant are_routes(best, firm, start, open) and has_no_detours(best)

    spec at_first = best
    var has_changed = false
    for at, hop in open {
      invariant are_routes(best, firm, start, open) and has_no_detours(best)
      invariant best[start] is some(home) and home.cost == 0
      invariant if has_changed { is_better(best, at_first) } else { best == at_first }
      invariant has_changed or every tried in open[..at] { not is_shortcut(best, firm, tried) }

      before = best[hop.from] else continue
      if best[hop.to] is some(known) and known.cost <= before.cost + hop.cost(firm) { continue }
      best[hop.to] = before.followed_by(hop)
      has_changed = true
    }

    if not has_changed { return best }
    prove total_cost(best) >= 0
  }
}

// Each shortcut reaches a new junction or an old one more cheaply, so they can't go on forever.
spec fn is_better(best: [Route?], earlier: [Route?]) -> Bool {
  unreached(best) < unreached(earlier)
    or (unreached(best) == unreached(earlier) and total_cost(best) < total_cost(earlier))
}

spec fn unreached(best: [Route?]) -> Int { best.count(entry => entry is none) }

spec fn total_cost(best: [Route?]) -> Int { best.sum(entry => entry?.cost else 0) }

// Each entry leads from the start to its own junction, through open hops.
pub spec fn are_routes(best: [Route?], firm: Firm, start: Junction, open: [Hop]) -> Bool {
  best.size == junction_count and every end, entry in best {
    if entry is some(route) {
      route.firm == firm
        and route.start == start
        and route.end == end
        and every hop in route.hops { open.has(hop) }
    }
  }
}

// No route passes a junction that costs more to reach than its own end does.
spec fn has_no_detours(best: [Route?]) -> Bool {
  every entry in best {
    if entry is some(route) {
      every hop in route.hops {
        reaches(best, hop.from, route.cost) and reaches(best, hop.to, route.cost)
      }
    }
  }
}

pub spec fn reaches(best: [Route?], end: Junction, cost: Int) -> Bool {
  end < best.size and best[end] is some(route) and route.cost <= cost
}

spec fn is_shortcut(best: [Route?], firm: Firm, hop: Hop) -> Bool {
  hop.from < best.size
    and best[hop.from] is some(before)
    and not reaches(best, hop.to, before.cost + hop.cost(firm))
}

pub spec fn is_settled(best: [Route?], firm: Firm, start: Junction, open: [Hop]) -> Bool {
  reaches(best, start, 0) and every hop in open { not is_shortcut(best, firm, hop) }
}

// Once there are no shortcuts, no walk at all is cheaper than the route that was found.
pub proof fn no_walk_is_cheaper(
  best: [Route?],
  firm: Firm,
  start: Junction,
  open: [Hop],
  walk: [Hop],
  end: Junction,
) {
  require is_settled(best, firm, start, open)
  require is_walk(walk, start, end), every hop in walk { open.has(hop) }
  claim reaches(best, end, walk_cost(walk, firm))

  if walk.last() is some(last) {
    no_walk_is_cheaper(best, firm, start, open, walk[..walk.size - 1], last.from)
  }
}
