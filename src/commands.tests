import ./helpers { bid, lag }

test "a bid is for a narrow pipe at its price, unless it says otherwise" {
  expect parse(each("bid D3 E3", "b e3-d3", "  BID  d3\te3 narrow "))
    == :move(:bid(bid("D3-E3", :you, 20), none))
  expect parse("bid D3 E3 26") == :move(:bid(bid("D3-E3", :you, 26), none))
  expect parse("bid D3-D4 wide") == :move(:bid(bid("D3-D4", :you, 35, :wide), none))
  expect parse("bid D3 D4 wide 41") == :move(:bid(bid("D3-D4", :you, 41, :wide), none))
}

test "a faulty bid says what's wrong" {
  expect parse(each("bid", "bid D3", "bid D3 E3 lots", "bid D3 E3 20 20")) fails :bad_bid
  expect parse("bid D3 E3 99999999999999999999") fails :bad_bid
  expect parse(each("bid D3 H3", "bid D3-", "bid é D3")) fails :no_junction
  expect parse(each("bid D3 D3", "bid D3 E4", "bid G1 A2")) fails :no_street
}

test "a second choice is narrow unless it says otherwise, and costs its list price" {
  expect parse(each("bid D2 D3 wide 40 or D3 D4", "B d3-d2 WIDE 40 OR d4-d3 narrow"))
    == :move(:bid(bid("D2-D3", :you, 40, :wide), bid("D3-D4", :you, 20)))
  expect parse("bid D2-D3 or D3-D4 wide")
    == :move(:bid(bid("D2-D3", :you, 20), bid("D3-D4", :you, 35, :wide)))
}

test "a second choice is one street, with no offer, and only a bid has one" {
  second = each("", "C3", "C3 D3 20", "C3-D3 wide 35", "C3 D3 or D3 E3", "C3 D3 or", "C3 D3 big")
  expect parse("bid D3 D4 or {second}") fails :bad_second
  expect parse("bid D3 D4 or C3 H3") fails :no_junction
  expect parse("bid D3 D4 or C3 E3") fails :no_street
  expect parse(each("bid or C3 D3", "bid D3 or C3 D3", "bid D3 D4 lots or C3 E3")) fails :bad_bid
  expect parse("lag D3 D4 or C3 D3") fails :bad_lag
}

test "a lag names a street, and nothing else" {
  expect parse(each("lag D3 D4", "lag D3-D4", " LAG d4-d3 ")) == :move(:lag(lag("D3-D4", :you)))
  expect parse(each("lag", "lag D3", "lag D3 D4 10", "lag D3-D4 wide")) fails :bad_lag
  expect parse("lag D3 H3") fails :no_junction
  expect parse(each("lag D3 D5", "lag D3-D3")) fails :no_lag_street
  expect parse("l D3 D4") fails :unknown_command
}

test "each other command has a word and a letter" {
  commands = [Command.move(:pass), :survey, :forecast, :map, :ledger, :help, :quit]
  expect ["pass", "survey", "forecast", "map", "ledger", "help", "quit"].map(word => parse(word))
    == commands
  expect ["p", "s", "f", "m", "l", "h", "Q"].map(letter => parse(letter)) == commands
  expect parse(each("", "dig", "pass 2")) fails :unknown_command
}

test "no line makes the parser panic" (line: Text) {
  _ = parse(
    each("", "bid ", "bid d3 e3 ", "bid d3 e3 or ", "bid d3 e3 or d3 d4 ", "lag ", "lag d3 ") + line
  ) catch _ {
    :help
  }
}
