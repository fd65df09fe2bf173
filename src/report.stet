// Prints what happens. Other people choose the names in it, so control characters are replaced.
import io
import printf

pub fn say(line: Str) { Console.print(printf.replace_control_chars(line)) }

pub fn warn(line: Str) {
  io.print_error("partwatch: {printf.replace_control_chars(line)}")
}
