// What the user is told.
import io
import printf
import system

// Why a command couldn't go on.
pub data Problem { message: Text }

pub fn problem(message: Str) -> Problem { Problem { message } }

pub fn describe(failure: io.Error) -> Text {
  if failure.reason is :busy | :changed {
    return "{failure.path} is being written: close the program that has it open, and try again"
  }

  failure.unquoted()
}

// Prints a line, which may have a file's name in it.
pub fn say(line: Str) { Console.print(printf.replace_control_chars(line)) }

pub fn warn(line: Str) { Log.line("oneclient: {system.unquoted_line(line)}") }
