// dayfold folds the towers' small files into sorted daily tables.
import cli
import io
import ./readings

// Counts the readings in a tower's file.
data Options { file: cli.File }

Options is cli.Cli { file as "FILE" }

fn main() -> u8 {
  options = cli.read<Options>("dayfold") catch e { return cli.report(e) }
  found = readings.parse(io.read(options.file.path())) catch e {
    return io.report(1, "dayfold: {e}")
  }

  Console.print("{found.size}")
  0
}
