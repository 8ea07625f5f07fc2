// Reads the player's lines, and prints the answers. No other module uses a port.
import cli
import io
import ./calendar { Year }
import ./dice { Seed }
import ./page { Page }
import ./session
import ./tries { Tries }

// Look after Umbrella Alley, and coax its commuters into one way of tilting their umbrellas.
data Options {
  seed: Seed?,      // replay this seed's weather, instead of a random one's
  years: Year = 3,  // the length of your term
}

Options is cli.Cli { seed as "--seed N", years as "--years N" }

fn print(page: Page) {
  for line in page.lines { Console.print(line) }
}

fn play(edit tries: Tries) {
  print(session.opening(tries.game))
  var input = io.stdin()
  while input.read_line() is some(line) {
    print(session.answer(edit tries, line.utf8_lossy()) else return)
  }
}

fn main() -> u8 {
  options = cli.read<Options>("umbrella") catch e { return cli.report(e) }
  var tries = Tries.new(options.seed else Random.below(100_000), options.years)
  play(edit tries) catch e { return io.report(1, "umbrella: {e}") }
  print(session.closing(tries.game))
  0
}
