// steam [--town N]
import cli
import ./game { Game }
import ./map
import ./town { Town }

// Rival Steam Companies: a pipe-laying contest in a frozen town.
data Options {
  town: Int?,  // play the town with this number, and not a random one
}

Options is cli.Cli { town as "--town N" }

fn main() -> u8 {
  options = cli.read<Options>("steam") catch e { return cli.report(e) }
  number = options.town else (1 + Random.below(9999))
  for line in map.draw(Game.new(Town.generate(number))) { Console.print(line) }

  0
}
