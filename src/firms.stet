// The three competitors. `letter` marks a firm's pipes and customers on the map.
pub table Firm | title: Str | letter: Str {
  you          | "You"      | "Y"
  ember        | "Ember"    | "E"
  flint        | "Flint"    | "F"
}

pub const firm_count = 3

pub fn Firm.competitors(self) -> List<Firm> { Firm.all.filter(other => other != self) }

// The firms in order of precedence, which settles ties.
pub type Order = [Firm; firm_count] where Firm.all.all(firm => it.has(firm))

// Precedence passes to the next firm each round.
pub fn order_in(round: Size) -> Order {
  match round % firm_count {
    1 => [:you, :ember, :flint]
    2 => [:ember, :flint, :you]
    else => [:flint, :you, :ember]
  }
}

expect [1, 2, 3, 4].map(round => order_in(Size(round))[0]) == [Firm.you, :ember, :flint, :you]
