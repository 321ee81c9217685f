// stay-quote [--json] [FILE]
//
// Reads a booking as JSON from the file, or from standard input, and prints its quote.
import cli
import io
import json
import system
import ./booking { Booking }
import ./quote { Quote }
import ./report

// Prices a hotel stay. Reads a booking as JSON from FILE, or from standard input.
data Options {
  file: cli.FileOrDash?,
  json: Bool,  // print the quote as JSON
}

Options is cli.Cli { file as "FILE" }

const bad_booking: u8 = 1
const unreadable_input: u8 = 2
const lost_output: u8 = 3

fn main() -> u8 {
  options = cli.read<Options>("stay-quote") catch e { return cli.report(e) }
  input = read_input(options.file) catch e { return report_error(unreadable_input, "{e}") }

  // An unknown field is refused, since a misspelled one would silently change the total.
  booking = json.decode_strict<Booking>(input) catch e { return report_error(bad_booking, "{e}") }
  quote = Quote.of(booking) catch problem { return report_error(bad_booking, "{problem}") }

  output = if options.json { json.pretty(json.encode(quote)) + "\n" } else { report.text(quote) }
  io.write_stdout(output) catch e {
    return report_error(lost_output, "the output is incomplete: {e}")
  }

  0
}

fn read_input(file: cli.FileOrDash?) -> List<u8> { io.reader_or_stdin(file?.path()).read_all() }

// Prints the message on standard error, with any control characters escaped, and returns the code.
fn report_error(exit_code: u8, message: Str) -> u8 {
  io.report(exit_code, "stay-quote: {system.unquoted_line(message)}")
}
