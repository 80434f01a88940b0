// Reads a line that the player typed.
import ./auction { Bid }
import ./grid { Junction, Street }
import ./moves { Move }
import ./pipes { Gauge, Lag, Pipe }

pub type Command = move(Move) | survey | forecast | map | ledger | help | quit

pub table Mistake | message: Str {
  unknown_command | "That isn't a command. Try bid, lag, pass, survey, forecast, map, ledger, help or quit."
  bad_bid         | "Write a bid like this: bid D3 E3, or bid D3 E3 wide, or bid D3 E3 wide 40."
  bad_second      | "Name one second choice, with no offer: bid D3 E3 or D3 D4, or bid D3 E3 or D3 D4 wide."
  bad_lag         | "Name one of your pipes like this: lag D3 D4."
  no_junction     | "Junctions run from A1 to G5."
  no_street       | "A trench joins two junctions that are next to each other, such as D3 and E3."
  no_lag_street   | "That's no street. A pipe joins two junctions that are next to each other."
}

pub fn parse(line: Str) -> Command {
  // The player can't bid or lag in a rival's name.
  claim if succeeds and result is :move(:bid(bid, _)) { bid.pipe.owner == :you }
  claim if succeeds and result is :move(:lag(lag)) { lag.firm == :you }

  // A second choice is the player's too, and costs its list price.
  claim if succeeds and result is :move(:bid(_, some(second))) {
    second.pipe.owner == :you and second.price == second.pipe.gauge.price
  }

  lowered = line.lower_ascii()
  words = lowered.words().list()
  match words {
    ["bid" | "b", ..] => :move(parse_choices(words[1..]))
    ["lag", ..] => :move(:lag(parse_lag(words[1..])))
    ["pass" | "p"] => :move(:pass)
    ["survey" | "s"] => :survey
    ["forecast" | "f"] => :forecast
    ["map" | "m"] => :map
    ["ledger" | "l"] => :ledger
    ["help" | "h" | "?"] => :help
    ["quit" | "q"] => :quit
    else => fail Mistake.unknown_command
  }
}

// Reads a street, written as "d3 e3" or as "d3-e3", and says how many words it took.
fn parse_street(words: [Str], if_missing: Mistake, if_apart: Mistake) -> (Street, Size) {
  (from, after_dash) = (words.first() else fail if_missing).cut('-')
  to = after_dash else words.get(1) else fail if_missing
  street = grid.street_between(junction(from), junction(to)) else fail if_apart
  (street, if after_dash is none { 2 } else { 1 })
}

fn parse_lag(words: [Str]) -> Lag {
  (street, used) = parse_street(words, :bad_lag, :no_lag_street)
  if used < words.size { fail Mistake.bad_lag }
  Lag { street, firm: :you }
}

fn parse_choices(words: [Str]) -> Move {
  at = words.find("or") else return :bid(parse_bid(words), none)
  :bid(parse_bid(words[..at]), parse_second_choice(words[at + 1..]))
}

// Reads a street and perhaps a size, and says how many words they took.
fn parse_pipe(words: [Str], if_missing: Mistake) -> (Pipe, Size) {
  (street, used) = parse_street(words, if_missing, :no_street)
  named = Gauge.from_name(words.get(used) else "")
  pipe = Pipe { street, gauge: named else :narrow, owner: :you }
  (pipe, if named is none { used } else { used + 1 })
}

fn parse_bid(words: [Str]) -> Bid {
  (pipe, used) = parse_pipe(words, :bad_bid)
  price = match words[used..] {
    [] => pipe.gauge.price
    [amount] => amount.to_int() else fail Mistake.bad_bid
    else => fail Mistake.bad_bid
  }

  Bid { pipe, price }
}

fn parse_second_choice(words: [Str]) -> Bid {
  (pipe, used) = parse_pipe(words, :bad_second)
  if used < words.size { fail Mistake.bad_second }
  Bid { pipe, price: pipe.gauge.price }
}

fn junction(name: Str) -> Junction { grid.parse_junction(name) else fail Mistake.no_junction }
