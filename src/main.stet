// partwatch compare OLD NEW
import cli
import io
import system
import ./differences
import ./shape { Shape }

// Compares re-exported sheet metal parts by their geometry.
type Command =
  | compare(before: cli.File, after: cli.File)  // say whether two exports are the same part

Command is cli.Cli

data CannotCompare { message: Text }

fn read_shape(file: cli.File) -> Shape {
  export = io.read(file.path()) catch e { fail CannotCompare { message: e.unquoted() } }
  Shape.read(export.utf8_lossy()) catch e { fail CannotCompare { message: "{file}: {e.reason}" } }
}

// Exits as diff does: with 0 if they're the same, 1 if they differ and 2 for trouble.
fn compare(before_file: cli.File, after_file: cli.File) -> u8 {
  (before, after) = (read_shape(before_file), read_shape(after_file)) catch e {
    return io.report(2, "partwatch: {system.unquoted_line(e.message)}")
  }

  if before.is_same_as(after) {
    Console.print("same")
    return 0
  }

  Console.print("changed")
  for sentence in differences.describe(before, after) { Console.print("- {sentence}") }
  1
}

fn main() -> u8 {
  command = cli.read<Command>("partwatch") catch e { return cli.report(e) }
  match command {
    :compare(before, after) => compare(before, after)
  }
}
