// The steam in the pipes during one round. The rules about capacity and junctions are claims on
// Flow, so they hold however the routes were chosen.
import ./firms { Firm }
import ./grid { Junction }
import ./pipes { Pipe }
import ./routes { Hop, Route }
import ./weather { Weather }

// A pipe and the loads that it carries, which all go the same way.
pub data Line { pipe: Pipe, steam: Size, from: Junction, to: Junction }

pub fn Line.room(self) -> Int { @pipe.gauge.capacity - @steam }

// A load is the steam that warms one house for one round, and is recorded as the route it took.
pub type Flow {
  pub readonly weather: Weather,
  pub readonly lines: List<Line>,
  pub readonly loads: List<Route>,
}
  // No pipe carries more than its capacity.
  claim every line in @lines { line.steam <= line.pipe.gauge.capacity }
  // What enters a junction, by pipe or from a boiler, leaves it, by pipe or into a house.
  claim every junction: Junction {
    piped_into(@lines, junction) + @loads.count(load => load.start == junction)
      == piped_out_of(@lines, junction) + @loads.count(load => load.end == junction)
  }
  // Steam goes from one end of its pipe to the other.
  claim every line in @lines { joins(line.pipe, line.from, line.to) }
  // Each load's record names the pipes that it went through, and their true owners and tariffs.
  claim every load in @loads {
    every hop in load.hops {
      hop.line < @lines.size and is_through(hop, @lines[hop.line].pipe, @weather)
    }
  }
  // A pipe carries those loads and no others.
  claim every at, line in @lines { line.steam == @loads.sum(load => passages(load.hops, at)) }

spec fn piped_into(lines: [Line], junction: Junction) -> Int {
  lines.sum(line => if line.to == junction { Int(line.steam) } else { 0 })
}

spec fn piped_out_of(lines: [Line], junction: Junction) -> Int {
  lines.sum(line => if line.from == junction { Int(line.steam) } else { 0 })
}

spec fn passages(hops: [Hop], line: Int) -> Int { hops.count(hop => hop.line == line) }

spec fn joins(pipe: Pipe, a: Junction, b: Junction) -> Bool {
  (a == pipe.street.first and b == pipe.street.second)
    or (b == pipe.street.first and a == pipe.street.second)
}

spec fn is_through(hop: Hop, pipe: Pipe, weather: Weather) -> Bool {
  hop.owner == pipe.owner and hop.tariff == pipe.tariff(weather) and joins(pipe, hop.from, hop.to)
}

// The hop's pipe has room, and no steam is coming the other way.
pub spec fn is_open(lines: [Line], weather: Weather, hop: Hop) -> Bool {
  if hop.line >= lines.size { return false }
  line = lines[hop.line]
  is_through(hop, line.pipe, weather)
    and line.steam < line.pipe.gauge.capacity
    and (line.steam == 0 or line.from == hop.from)
}

pub fn Flow.idle(pipes: [Pipe], weather: Weather) -> Flow {
  claim result.weather == weather
  claim result.loads.is_empty() and result.lines.map(line => line.pipe) == pipes

  lines =
    pipes.map(pipe => Line { pipe, steam: 0, from: pipe.street.first, to: pipe.street.second })
  Flow { weather, lines, loads: [] }
}

// The limits on boilers and houses are stated with these two, so each has a claim of its own.
pub fn Flow.sent_by(self, firm: Firm) -> Int {
  claim result == @loads.sum(load => Int(load.firm == firm))

  @loads.count(load => load.firm == firm)
}

pub fn Flow.warm_at(self, junction: Junction) -> Int {
  claim result == @loads.sum(load => Int(load.end == junction))

  @loads.count(load => load.end == junction)
}

// Every passage that could take one more load.
pub fn Flow.open_hops(self) -> List<Hop> {
  claim every hop: Hop { result.has(hop) == is_open(@lines, @weather, hop) }

  var hops = List<Hop>()
  for at, line in @lines {
    tariff = line.pipe.tariff(@weather)
    onward = Hop { line: at, owner: line.pipe.owner, tariff, from: line.from, to: line.to }
    if line.steam < line.pipe.gauge.capacity { hops.push(onward) }
    if line.steam == 0 { hops.push(Hop { ..onward, from: line.to, to: line.from }) }
  }

  hops
}

pub fn Flow.send(edit self, take load: Route) {
  proved require every hop in load.hops { is_open(@lines, @weather, hop) }
  claim @loads == old @loads + [old load]
  claim @lines.map(line => line.pipe) == (old @lines).map(line => line.pipe)

  spec before = @lines
  for done, hop in load.hops {
    spec head = if done == 0 { load.start } else { load.hops[done - 1].to }

    invariant @lines.size == before.size
    invariant every at, line in @lines {
      line.pipe == before[at].pipe
        and line.steam <= line.pipe.gauge.capacity
        and joins(line.pipe, line.from, line.to)
        and line.steam == before[at].steam + passages(load.hops[..done], at)
    }

    invariant every later in done..load.hops.size { is_open(@lines, @weather, load.hops[later]) }

    // So far, one load has left the start and has got as far as `head`.
    invariant every junction: Junction {
      piped_into(@lines, junction) - piped_out_of(@lines, junction)
        == piped_into(before, junction)
          - piped_out_of(before, junction)
          + (if junction == head { 1 } else { 0 })
          - (if junction == load.start { 1 } else { 0 })
    }

    line = @lines[hop.line]
    @lines[hop.line] = Line { ..line, steam: line.steam + 1, from: hop.from, to: hop.to }
  }

  @loads.push(load)
}
