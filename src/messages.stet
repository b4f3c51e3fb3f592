// Writes the program's own messages to standard error, one line each.
import system

pub fn error(message: Str) { write(system.unquoted_line(message)) }

pub fn warning(message: Str) { write("warning: {system.unquoted_line(message)}") }

fn write(line: LogLine) { Log.line("who-next: {line}") }
