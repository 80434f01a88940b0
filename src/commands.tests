import ./helpers { lag, pipe }

test "a bid is for a narrow pipe at its price, unless it says otherwise" {
  expect parse(each("bid D3 E3", "b e3-d3", "  BID  d3\te3 narrow "))
    == :bid(Bid { pipe: pipe("D3-E3", :you), price: 20 })
  expect parse("bid D3 E3 26") == :bid(Bid { pipe: pipe("D3-E3", :you), price: 26 })
  expect parse("bid D3-D4 wide") == :bid(Bid { pipe: pipe("D3-D4", :you, :wide), price: 35 })
  expect parse("bid D3 D4 wide 41") == :bid(Bid { pipe: pipe("D3-D4", :you, :wide), price: 41 })
}

test "a faulty bid says what's wrong" {
  expect parse(each("bid", "bid D3", "bid D3 E3 lots", "bid D3 E3 20 20")) fails :bad_bid
  expect parse("bid D3 E3 99999999999999999999") fails :bad_bid
  expect parse(each("bid D3 H3", "bid D3-", "bid é D3")) fails :no_junction
  expect parse(each("bid D3 D3", "bid D3 E4", "bid G1 A2")) fails :no_street
}

test "a lag names a street, and nothing else" {
  expect parse(each("lag D3 D4", "lag D3-D4", " LAG d4-d3 ")) == :lag(lag("D3-D4", :you))
  expect parse(each("lag", "lag D3", "lag D3 D4 10", "lag D3-D4 wide")) fails :bad_lag
  expect parse("lag D3 H3") fails :no_junction
  expect parse(each("lag D3 D5", "lag D3-D3")) fails :no_lag_street
  expect parse("l D3 D4") fails :unknown_command
}

test "each other command has a word and a letter" {
  commands = [Command.pass, :survey, :forecast, :map, :ledger, :help, :quit]
  expect ["pass", "survey", "forecast", "map", "ledger", "help", "quit"].map(word => parse(word))
    == commands
  expect ["p", "s", "f", "m", "l", "h", "Q"].map(letter => parse(letter)) == commands
  expect parse(each("", "dig", "pass 2")) fails :unknown_command
}

test "no line makes the parser panic" (line: Text) {
  _ = parse(each("", "bid ", "bid d3 e3 ", "lag ", "lag d3 ") + line) catch _ { :help }
}
