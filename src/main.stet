// The command that drives the library: reads a request as JSON, and prints its plan.
import cli
import io
import json
import system
import ./classrooms
import ./report
import ./request { Request }

// Shares donated computers among schools as whole classrooms. FILE is a request in JSON, which is
// read from standard input if there's no FILE.
data Options {
  file: cli.FileOrDash?,
  as_json: Bool,  // print the plan as JSON
}

Options is cli.Cli { file as "FILE", as_json as "--json" }

fn output_for(input: [u8], as_json: Bool) -> Text {
  plan = classrooms.allocate(json.decode_strict<Request>(input))
  if as_json { json.pretty(json.encode(plan)) + "\n" } else { report.render(plan) }
}

fn read_input(file: cli.FileOrDash?) -> List<u8> {
  io.reader_or_stdin(if file is some(named) { named.path() } else { none }).read_all()
}

fn complain(exit_code: u8, message: Str) -> u8 {
  io.report(exit_code, "classrooms: {system.unquoted_line(message)}")
}

fn main() -> u8 {
  options = cli.read<Options>("classrooms") catch e { return cli.report(e) }
  input = read_input(options.file) catch e { return complain(2, "{e}") }
  output = output_for(input, options.as_json) catch e { return complain(1, "{e}") }
  io.write_stdout(output) catch e { return complain(3, "the output is incomplete: {e}") }
  0
}
