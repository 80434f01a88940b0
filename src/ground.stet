// The frost under each street. Heat belongs to nobody: it melts the same whoever leaked it.
import ./flow { Flow }
import ./grid { Street }
import ./town { yard }

pub const deepest_frost = 4

// Layers of frost. A street can be dug only when it has none.
pub type Frost = Int where 0 <= it <= deepest_frost

data Patch { street: Street, frost: Frost }

pub type Ground { patches: List<Patch> }
  claim every street: Street { @patches.map(patch => patch.street).has(street) }

// The layers that melt in a round, by how far away the nearest heat is. With none near, one forms.
table Heat | melts: Int {
  touching | 2
  near     | 1
  far      | -1
}

// The boilers have been alight for two rounds when the game begins.
pub fn Ground.at_start() -> Ground {
  idle = Flow.idle([], :mild)
  frozen = Ground { patches: grid.streets.map(street => Patch { street, frost: deepest_frost }) }
  frozen.after(idle).after(idle)
}

pub fn Ground.frost_at(self, street: Street) -> Frost {
  claim never panics

  patch =
    @patches.first_where(patch => patch.street == street) else panic("each street has a patch")
  patch.frost
}

pub fn Ground.is_thawed(self, street: Street) -> Bool { @frost_at(street) == 0 }

// Heat leaks from the yard, and from both ends of every pipe that carries steam.
fn has_heat_within(flow: Flow, street: Street, reach: Int) -> Bool {
  street.distance_to(yard) <= reach or flow.lines.any(line => {
    line.steam > 0 and min(street.distance_to(line.from), street.distance_to(line.to)) <= reach
  })
}

fn heat_at(flow: Flow, street: Street) -> Heat {
  if has_heat_within(flow, street, 0) { return :touching }
  if has_heat_within(flow, street, 1) { :near } else { :far }
}

spec fn is_heated(flow: Flow, street: Street, reach: Int) -> Bool {
  street.distance_to(yard) <= reach or any line in flow.lines {
    line.steam > 0
      and (street.distance_to(line.pipe.street.first) <= reach
        or street.distance_to(line.pipe.street.second) <= reach)
  }
}

// The ground after one round of this flow.
pub fn Ground.after(self, flow: Flow) -> Ground {
  // A working pipe melts two layers under the streets that meet it, and one under the next ones.
  claim every street: Street {
    every line in flow.lines {
      gap = min(street.distance_to(line.from), street.distance_to(line.to))
      if line.steam > 0 and gap <= 1 {
        result.frost_at(street) <= max(@frost_at(street) - 2 + gap, 0)
      }
    }
  }

  // The yard does the same. Heat doesn't add up, and a street that's far from any gains a layer.
  claim every street: Street {
    result.frost_at(street)
      == if is_heated(flow, street, 0) {
        max(@frost_at(street) - 2, 0)
      } else if is_heated(flow, street, 1) {
        max(@frost_at(street) - 1, 0)
      } else {
        min(@frost_at(street) + 1, deepest_frost)
      }
  }

  // A street with neither a working pipe nor the yard that near is frozen.
  claim every street: Street {
    if result.frost_at(street) == 0 {
      street.distance_to(yard) <= 1 or any line in flow.lines {
        line.steam > 0 and min(street.distance_to(line.from), street.distance_to(line.to)) <= 1
      }
    }
  }

  Ground { patches: @patches.map(patch => patch.under(heat_at(flow, patch.street))) }
}

fn Patch.under(self, heat: Heat) -> Patch {
  Patch { ..self, frost: (@frost - heat.melts).clamp(0, deepest_frost) }
}
