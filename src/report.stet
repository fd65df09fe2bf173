// Prints what happens. Other people choose the names in it, so control characters are replaced.
import printf
import system

pub fn say(line: Str) { Console.print(printf.replace_control_chars(line)) }

// `io.print_error` would wait for its reader, and the log doesn't while a shop is open.
pub fn warn(line: Str) {
  Log.line("partwatch: {system.unquoted_line(printf.replace_control_chars(line))}")
}
