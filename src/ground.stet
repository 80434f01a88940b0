// The frost under each street. Heat belongs to nobody: it melts the same whoever leaked it.
import ./flow { Flow }
import ./grid { Street }
import ./pipes { Pipe }
import ./town { yard }
import ./weather { Weather }

pub const deepest_frost = 4

// Layers of frost. A street can be dug only when it has none.
pub type Frost = Int where 0 <= it <= deepest_frost

data Patch { street: Street, frost: Frost }

pub type Ground { patches: List<Patch> }
  claim every street: Street { @patches.map(patch => patch.street).has(street) }

// How much heat leaks from the yard, or from a pipe that carries steam.
type Leak = full | faint

table leak_in(weather: Weather, is_lagged: Bool) -> Leak {
  :mild | false => :full
  :mild | true  => :faint
  :snap | _     => :faint
}

// The layers that a leak melts in a round, in a street that's `streets_away` from meeting it.
table layers_melted(leak: Leak, streets_away: Int) -> Int {
  :full  | 0 => 2
  :full  | 1 => 1
  :faint | 0 => 1
  _      | _ => 0
}

// The boilers have been alight for two rounds when the game begins.
pub fn Ground.at_start() -> Ground {
  idle = Flow.idle([], :mild)
  frozen = Ground { patches: grid.streets.map(street => Patch { street, frost: deepest_frost }) }
  frozen.after(idle).after(idle)
}

pub fn Ground.frost_at(self, street: Street) -> Frost {
  claim never panics

  patch =
    @patches.first_where(patch => patch.street == street) else panic("each street has a patch")
  patch.frost
}

pub fn Ground.is_thawed(self, street: Street) -> Bool { @frost_at(street) == 0 }

// The ground after one round of this flow.
pub fn Ground.after(self, flow: Flow) -> Ground {
  // The yard is like a bare pipe. Heat doesn't add up, and a street that none reaches gains a
  // layer.
  claim every street: Street {
    result.frost_at(street)
      == if is_melted_by(flow, street, 2) {
        max(@frost_at(street) - 2, 0)
      } else if is_melted_by(flow, street, 1) {
        max(@frost_at(street) - 1, 0)
      } else {
        min(@frost_at(street) + 1, deepest_frost)
      }
  }

  // The next two follow from that one today, but don't use `melt`. So they'd still catch a change,
  // made to both it and the code, that let a working pipe thaw nothing or a distant street thaw.

  // In any weather, every working pipe melts frost under the streets that meet it.
  claim every street: Street {
    if has_working_pipe_within(flow, street, 0) {
      result.frost_at(street) <= max(@frost_at(street) - 1, 0)
    }
  }

  // A street is frozen unless it's at most one street away from a working pipe or the yard.
  claim every street: Street {
    if result.frost_at(street) == 0 {
      street.distance_to(yard) <= 1 or has_working_pipe_within(flow, street, 1)
    }
  }

  Ground { patches: @patches.map(patch => patch.after(strongest_melt(flow, patch.street))) }
}

// Heat leaks from the yard, and from both ends of every pipe that carries steam. A street takes the
// strongest that reaches it.
fn strongest_melt(flow: Flow, street: Street) -> Int {
  claim result <= 2
  claim (result >= 1) == is_melted_by(flow, street, 1)
  claim (result >= 2) == is_melted_by(flow, street, 2)

  var most = layers_melted(leak_in(flow.weather, is_lagged: false), street.distance_to(yard))
  for line in flow.lines {
    if line.steam == 0 { continue }
    streets_away = min(street.distance_to(line.from), street.distance_to(line.to))
    most = max(most, layers_melted(leak_in(flow.weather, line.pipe.is_lagged), streets_away))
  }

  most
}

// Where nothing melts, a layer forms.
fn Patch.after(self, melted: Int) -> Patch {
  frost = if melted > 0 { max(@frost - melted, 0) } else { min(@frost + 1, deepest_frost) }
  Patch { ..self, frost }
}

// The rest of this file states the rule for the claims. It has to stay separate from the code
// above, or one slip would change both.

// The layers that one source of heat melts in a street that's `gap` streets away.
spec fn melt(weather: Weather, is_lagged: Bool, gap: Int) -> Int {
  if weather == :snap or is_lagged {
    return if gap <= 0 { 1 } else { 0 }
  }

  if gap <= 0 { 2 } else if gap <= 1 { 1 } else { 0 }
}

// The yard or some working pipe would melt that many layers by itself.
spec fn is_melted_by(flow: Flow, street: Street, layers: Int) -> Bool {
  melt(flow.weather, false, street.distance_to(yard)) >= layers or any line in flow.lines {
    line.steam > 0 and melt(flow.weather, line.pipe.is_lagged, gap_to(line.pipe, street)) >= layers
  }
}

spec fn has_working_pipe_within(flow: Flow, street: Street, gap: Int) -> Bool {
  any line in flow.lines { line.steam > 0 and gap_to(line.pipe, street) <= gap }
}

spec fn gap_to(pipe: Pipe, street: Street) -> Int {
  min(street.distance_to(pipe.street.first), street.distance_to(pipe.street.second))
}
