// Eight Fingers, Eight Wishes: reads the player's lines, and prints the devil's answers.
import cli
import io
import ./page { Page }
import ./session { Session }

// Make eight wishes of a lazy devil. Type one on each line, or `help`.
data Options {}

Options is cli.Cli

fn show(page: Page) {
  for line in page.lines { Console.print(line) }
}

fn play() {
  var session = Session.new(), input = io.stdin()
  show(session.opening())
  while not session.is_over() {
    show(session.prompt())
    line = input.read_line() else break
    show(session.answer(line.utf8_lossy()))
  }

  show(session.closing())
}

fn main() -> u8 {
  _ = cli.read<Options>("eight-fingers") catch e { return cli.report(e) }
  play() catch e { return io.report(1, "eight-fingers: {e}") }
  0
}
