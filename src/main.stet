import cli
import io
import ./company { Company }
import ./game

// Build and run a railway from the coast up to the plateau.
data Options {
  cliff: Int = 1,  // which cliff to climb; each number gives a different one
}

Options is cli.Cli { cliff as "--cliff N" }

fn print_paragraph(lines: [Text]) {
  for line in lines { Console.print(line) }
  if not lines.is_empty() { Console.print("") }
}

fn main() -> u8 {
  options = cli.read<Options>("railway") catch e { return cli.report(e) }
  var firm = Company(options.cliff), input = io.stdin()
  print_paragraph(game.opening(firm))
  while input.read_line() is some(typed) {
    reply = game.respond(edit firm, typed.utf8_lossy())
    print_paragraph(reply.lines)
    if reply.is_last { break }
  }

  0
}
