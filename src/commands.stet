// Reads a line that the player typed.
import ./auction { Bid }
import ./grid { Junction }
import ./pipes { Gauge, Pipe }

pub type Command = bid(Bid) | pass | survey | forecast | map | ledger | help | quit

pub table Mistake | message: Str {
  unknown_command | "That isn't a command. Try bid, pass, survey, forecast, map, ledger, help or quit."
  bad_bid         | "Write a bid like this: bid D3 E3, or bid D3 E3 wide, or bid D3 E3 wide 40."
  no_junction     | "Junctions run from A1 to G5."
  no_street       | "A trench joins two junctions that are next to each other, such as D3 and E3."
}

pub fn parse(line: Str) -> Command {
  // The player can't bid in a rival's name.
  claim if succeeds and result is :bid(bid) { bid.pipe.owner == :you }

  lowered = line.lower_ascii()
  words = lowered.words().list()
  match words {
    ["bid" | "b", ..] => :bid(parse_bid(words[1..]))
    ["pass" | "p"] => :pass
    ["survey" | "s"] => :survey
    ["forecast" | "f"] => :forecast
    ["map" | "m"] => :map
    ["ledger" | "l"] => :ledger
    ["help" | "h" | "?"] => :help
    ["quit" | "q"] => :quit
    else => fail Mistake.unknown_command
  }
}

// The street may be written as "d3 e3" or as "d3-e3".
fn parse_bid(words: [Str]) -> Bid {
  first = words.first() else fail Mistake.bad_bid
  if first.cut('-') is (from, some(to)) { return bid_between(from, to, words[1..]) }
  bid_between(first, words.get(1) else fail Mistake.bad_bid, words[2..])
}

fn bid_between(from: Str, to: Str, terms: [Str]) -> Bid {
  street = grid.street_between(junction(from), junction(to)) else fail Mistake.no_street
  named = Gauge.from_name(terms.first() else "")
  gauge = named else :narrow
  price = match terms[if named is none { 0 } else { 1 }..] {
    [] => gauge.price
    [amount] => amount.to_int() else fail Mistake.bad_bid
    else => fail Mistake.bad_bid
  }

  Bid { pipe: Pipe { street, gauge, owner: :you }, price }
}

fn junction(name: Str) -> Junction { grid.parse_junction(name) else fail Mistake.no_junction }
