// The frost under each street. Heat belongs to nobody: it melts the same whoever leaked it.
import ./flow { Flow, Line }
import ./grid { Street }
import ./town { yard }
import ./weather { Weather }

pub const deepest_frost = 4

// Layers of frost. A street can be dug only when it has none.
pub type Frost = Int where 0 <= it <= deepest_frost

data Patch { street: Street, frost: Frost }

pub type Ground { patches: List<Patch> }
  claim every street: Street { @patches.map(patch => patch.street).has(street) }

// The layers that melt in a round, by the heat that reaches a street. With none, one forms.
table Heat | melts: Int {
  strong   | 2
  weak     | 1
  absent   | -1
}

// The boilers have been alight for two rounds when the game begins.
pub fn Ground.at_start() -> Ground {
  idle = Flow.idle([], :mild)
  frozen = Ground { patches: grid.streets.map(street => Patch { street, frost: deepest_frost }) }
  frozen.after(idle).after(idle)
}

pub fn Ground.frost_at(self, street: Street) -> Frost {
  claim never panics

  patch =
    @patches.first_where(patch => patch.street == street) else panic("each street has a patch")
  patch.frost
}

pub fn Ground.is_thawed(self, street: Street) -> Bool { @frost_at(street) == 0 }

// Heat leaks from the yard, and from both ends of every pipe that carries steam. A street takes the
// strongest that reaches it.
fn heat_at(flow: Flow, street: Street) -> Heat {
  if has_full_heat_within(flow, street, 0) { return :strong }
  if has_full_heat_within(flow, street, 1) or meets_any_heat(flow, street) {
    :weak
  } else {
    :absent
  }
}

// Only the yard and bare pipes give their full heat, and only in mild weather.
fn has_full_heat_within(flow: Flow, street: Street, reach: Int) -> Bool {
  if flow.weather == :snap { return false }
  street.distance_to(yard) <= reach
    or flow.lines.any(line => not line.pipe.is_lagged and is_working_within(line, street, reach))
}

fn meets_any_heat(flow: Flow, street: Street) -> Bool {
  street.distance_to(yard) <= 0 or flow.lines.any(line => is_working_within(line, street, 0))
}

fn is_working_within(line: Line, street: Street, reach: Int) -> Bool {
  line.steam > 0 and min(street.distance_to(line.from), street.distance_to(line.to)) <= reach
}

// The layers that one source of heat melts in a street that's `gap` streets away.
spec fn melt(weather: Weather, is_lagged: Bool, gap: Int) -> Int {
  if weather == :snap or is_lagged {
    return if gap <= 0 { 1 } else { 0 }
  }

  if gap <= 0 { 2 } else if gap <= 1 { 1 } else { 0 }
}

// The yard or some working pipe would melt that many layers by itself.
spec fn is_melted_by(flow: Flow, street: Street, layers: Int) -> Bool {
  melt(flow.weather, false, street.distance_to(yard)) >= layers or any line in flow.lines {
    ends = line.pipe.street
    gap = min(street.distance_to(ends.first), street.distance_to(ends.second))
    line.steam > 0 and melt(flow.weather, line.pipe.is_lagged, gap) >= layers
  }
}

// The ground after one round of this flow.
pub fn Ground.after(self, flow: Flow) -> Ground {
  // In any weather, every working pipe melts frost under the streets that meet it.
  claim every street: Street {
    every line in flow.lines {
      if line.steam > 0 and min(street.distance_to(line.from), street.distance_to(line.to)) <= 0 {
        result.frost_at(street) <= max(@frost_at(street) - 1, 0)
      }
    }
  }

  // A bare one in a mild round melts two layers there, and one under the next streets.
  claim every street: Street {
    every line in flow.lines {
      gap = min(street.distance_to(line.from), street.distance_to(line.to))
      if flow.weather == :mild and not line.pipe.is_lagged and line.steam > 0 and gap <= 1 {
        result.frost_at(street) <= max(@frost_at(street) - 2 + gap, 0)
      }
    }
  }

  // The yard is like a bare pipe. Heat doesn't add up, and a street that none reaches gains a
  // layer.
  claim every street: Street {
    result.frost_at(street)
      == if is_melted_by(flow, street, 2) {
        max(@frost_at(street) - 2, 0)
      } else if is_melted_by(flow, street, 1) {
        max(@frost_at(street) - 1, 0)
      } else {
        min(@frost_at(street) + 1, deepest_frost)
      }
  }

  // A street with neither a working pipe nor the yard that near is frozen.
  claim every street: Street {
    if result.frost_at(street) == 0 {
      street.distance_to(yard) <= 1 or any line in flow.lines {
        line.steam > 0 and min(street.distance_to(line.from), street.distance_to(line.to)) <= 1
      }
    }
  }

  Ground { patches: @patches.map(patch => patch.under(heat_at(flow, patch.street))) }
}

fn Patch.under(self, heat: Heat) -> Patch {
  Patch { ..self, frost: (@frost - heat.melts).clamp(0, deepest_frost) }
}
