// partwatch watch SHOP
// partwatch check SHOP
// partwatch forget SHOP
// partwatch compare BEFORE AFTER
import cli
import io
import ./differences
import ./formats
import ./report
import ./shape { Shape }
import ./shop { Shop }
import ./watcher

// Holds the cutting jobs whose re-exported parts really differ.
type Command =
  | watch(shop: cli.File)                       // keep holding the jobs whose parts change
  | check(shop: cli.File)                       // do that once, and exit
  | forget(shop: cli.File)                      // check, then forget the parts that have no export
  | compare(before: cli.File, after: cli.File)  // say whether two exports are the same part

Command is cli.Cli

fn open_shop(top: cli.File) -> Shop? {
  Shop.open(top.path()) catch e {
    report.warn(match e {
      shop.CannotOpen(cause) => cause.reason
      io.Error(cause) => cause.unquoted()
    })

    none
  }
}

fn watch(top: cli.File) -> u8 {
  var opened = open_shop(top) else return 2
  watcher.watch(edit opened) catch e {
    report.warn("can't go on watching: {e.unquoted()}")
    return 2
  }

  0
}

fn check(top: cli.File) -> u8 {
  var opened = open_shop(top) else return 2
  exit_code(opened.check())
}

fn forget(top: cli.File) -> u8 {
  var opened = open_shop(top) else return 2
  exit_code(opened.forget())
}

table exit_code(outcome: shop.Outcome) -> u8 {
  :clean          => 0
  :faulty_exports => 1
  :unfinished     => 2
}

data CannotCompare { message: Text }

fn read_shape(file: cli.File) -> Shape {
  export = io.read(file.path()) catch e { fail CannotCompare { message: e.unquoted() } }
  format = formats.split_ending(file.text())?.1 else :part
  Shape.read(export.utf8_lossy(), format) catch e {
    fail CannotCompare { message: "{file}: {e.reason}" }
  }
}

// Exits as diff does: with 0 if they're the same, 1 if they differ and 2 for trouble.
fn compare(before_file: cli.File, after_file: cli.File) -> u8 {
  (before, after) = (read_shape(before_file), read_shape(after_file)) catch e {
    report.warn(e.message)
    return 2
  }

  if before.is_same_as(after) {
    Console.print("same")
    return 0
  }

  Console.print("changed")
  for sentence in differences.describe(before, after) { Console.print("- {sentence}") }
  1
}

fn main() -> u8 {
  command = cli.read<Command>("partwatch") catch e { return cli.report(e) }
  match command {
    :watch(top) => watch(top)
    :check(top) => check(top)
    :forget(top) => forget(top)
    :compare(before, after) => compare(before, after)
  }
}
