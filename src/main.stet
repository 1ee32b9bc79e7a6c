// Eight Fingers, Eight Wishes: reads the player's lines, and prints the devil's answers.
import cli
import ./survey
import ./village { Village }

// Make eight wishes of a lazy devil. Type one on each line, or `help`.
data Options {}

Options is cli.Cli

fn main() -> u8 {
  _ = cli.read<Options>("eight-fingers") catch e { return cli.report(e) }
  for line in survey.survey(Village.new()) { Console.print(line) }
  0
}
