import ./helpers { lag, pipe, town_with }
import ./survey { lowest_bid }

test "the map shows houses, pipes, steam and frost" {
  var game = Game.new(town_with([("C3", 2), ("C2", 3), ("G5", 1), ("D4", 1)]))
  first = [pipe("C3-D3", :you, :wide), pipe("D3-E3", :ember), pipe("D3-D4", :flint, :wide)]
  game.play_round(first.map(lowest_bid))
  game.play_round([lowest_bid(pipe("C2-C3", :ember))])

  expect draw(game).join("\n") == """
        A          B          C          D          E          F          G
    1   +    *4    +    *3    +    *3    +    *4    +    *4    +    *4    +
       *4         *3         *1          :         *4         *4         *4
    2   +    *3    +    *1  (EFY) ....   +   ....   +    *4    +    *4    +
       *4         *2          │E3↑       :          :         *4         *4
    3   +    *2    +   .... (EY) ═Y5←══[###]──E───  +   ....   +    *4    +
       *4         *2          :          ║F1↓       :         *4         *4
    4   +    *4    +    *2    +   ....  (F)  ....   +    *2    +    *4    +
       *4         *4         *2          :         *2         *4         *4
    5   +    *4    +    *4    +    *2    +    *2    +    *4    +    *4   (o)
    """
}

test "a lagged pipe's owner is in lower case, and its customers aren't" {
  var game = Game.new(town_with([("D4", 2), ("E3", 1)]))
  laid = [pipe("D3-D4", :you, :wide), pipe("D3-E3", :ember), pipe("C3-D3", :flint)]
  game.play_round(laid.map(lowest_bid))
  game.play_round([], [lag("D3-D4", :you), lag("D3-E3", :ember), lag("C3-D3", :flint)])

  drawn = draw(game).join("\n")
  expect drawn.contains("──f───[###]─e1→── (E)") and drawn.contains("║y2↓")
}
