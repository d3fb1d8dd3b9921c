// The Hundredth Copy: a game of keeping a memo through a hundred seasons of photocopying.
import cli
import io
import ./game { Game }

// Keep the founding memo through a hundred seasons of photocopying.
data Options {
  seed: u64?,  // replay this reign, and not a new one
}

Options is cli.Cli { seed as "--seed N" }

// A seed that is chosen for the player is short enough to tell to a friend.
const fresh_seeds = 1_000_000

fn play(seed: u64) {
  var game = Game(seed), input = io.stdin()
  io.write_stdout(game.first_screen())
  while not game.is_over() {
    // A terminal echoes the player's line. A pipe doesn't, so there the prompt is left out.
    io.write_stdout(if Terminal.is_terminal(:input) { "\n> " } else { "\n" })
    line = input.read_line() else copy "quit".bytes
    io.write_stdout(game.answer(line.utf8_lossy()))
  }
}

fn main() -> u8 {
  options = cli.read<Options>("hundredth-copy") catch e { return cli.report(e) }
  play(options.seed else u64(Random.below(fresh_seeds))) catch e {
    return io.report(1, "hundredth-copy: {e}")
  }

  0
}
