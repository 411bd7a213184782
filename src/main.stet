import cli
import ./cliff { Cliff }
import ./drawing
import ./track

// Build and run a railway from the coast up to the plateau.
data Options {
  cliff: Int = 1,  // which cliff to climb; each number gives a different one
}

Options is cli.Cli { cliff as "--cliff N" }

fn main() -> u8 {
  options = cli.read<Options>("railway") catch e { return cli.report(e) }
  for line in drawing.draw(Cliff(options.cliff), track.Line()) { Console.print(line) }
  0
}
