import ./helpers { best_earners, dig, lag, pipe, town_with }
import ./town { Town }

test "the map shows houses, pipes, steam and frost" {
  var game = Game.new(town_with([("C3", 2), ("C2", 3), ("G5", 1), ("D4", 1)]))
  first = [pipe("C3-D3", :you, :wide), pipe("D3-E3", :ember), pipe("D3-D4", :flint, :wide)]
  dig(edit game, first)
  dig(edit game, [pipe("C2-C3", :ember)])

  expect draw(game).join("\n") == """
        A          B          C          D          E          F          G
    1   +    *4    +    *3    +    *3    +    *4    +    *4    +    *4    +
       *4         *3         *1          :         *4         *4         *4
    2   +    *3    +    *1  (EFY) ....   +   ....   +    *4    +    *4    +
       *4         *2          │E3↑       :          :         *4         *4
    3   +    *2    +   .... (EY) ═Y5←══[###]──E───  +   ....   +    *4    +
       *4         *2          :          ║F1↓       :         *4         *4
    4   +    *4    +    *2    +   ....  (F)  ....   +    *2    +    *4    +
       *4         *4         *2          :         *2         *4         *4
    5   +    *4    +    *4    +    *2    +    *2    +    *4    +    *4   (o)
    """
}

test "a lagged pipe's owner is in lower case, and its customers aren't" {
  var game = Game.new(town_with([("D4", 2), ("E3", 1)]))
  laid = [pipe("D3-D4", :you, :wide), pipe("D3-E3", :ember), pipe("C3-D3", :flint)]
  dig(edit game, laid)
  game.play_round([
    :lag(lag("D3-D4", :you)),
    :lag(lag("D3-E3", :ember)),
    :lag(lag("C3-D3", :flint)),
  ])

  drawn = draw(game).join("\n")
  expect drawn.contains("──f───[###]─e1→── (E)") and drawn.contains("║y2↓")
}

test "a street can be dug just when the key calls its mark thawed" {
  thawed = key.filter(line => line.contains("thawed")).filter_map(line => line.words().first())
  var game = Game.new(Town.generate(each(1..=3)))
  while not game.is_over() {
    open =
      grid.streets.filter(street => game.ground.is_thawed(street) and game.pipe_in(street) is none)
    for street in grid.streets {
      runs_east = street.second == street.first + 1
      cell = if runs_east { eastward(game, street.first) } else { southward(game, street.first) }
      expect thawed.has(cell.trim()) == open.has(street)
    }

    dig(edit game, best_earners(game))
  }
}
