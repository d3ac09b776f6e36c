// The command that drives the library: reads a request as JSON, and prints its plan or the next
// round's request.
import cli
import io
import json
import system
import ./classrooms
import ./report
import ./request { Request }

// Shares donated computers among schools as whole classrooms. FILE is a request in JSON, which is
// read from standard input if there's no FILE.
data Options {
  file: cli.FileOrDash?,
  as_json: Bool,  // print the plan as JSON
  next: Bool,     // print the next round's request, supposing that the plan is shipped in full
} where not (as_json and next), "--next can't be used with --json"

Options is cli.Cli { file as "FILE", as_json as "--json" }

fn output_for(input: [u8], as_json: Bool, next: Bool = false) -> Text {
  request = json.decode_strict<Request>(input)
  if next { return indented(classrooms.next_request(request)) }

  plan = classrooms.allocate(request)
  if as_json { indented(plan) } else { report.render(plan) }
}

fn indented<T: json.Json>(value: T) -> Text { json.pretty(json.encode(value)) + "\n" }

fn read_input(file: cli.FileOrDash?) -> List<u8> {
  io.reader_or_stdin(if file is some(named) { named.path() } else { none }).read_all()
}

fn complain(exit_code: u8, message: Str) -> u8 {
  io.report(exit_code, "classrooms: {system.unquoted_line(message)}")
}

fn main() -> u8 {
  options = cli.read<Options>("classrooms") catch e { return cli.report(e) }
  input = read_input(options.file) catch e { return complain(2, "{e}") }
  output = output_for(input, options.as_json, options.next) catch e { return complain(1, "{e}") }
  io.write_stdout(output) catch e { return complain(3, "the output is incomplete: {e}") }
  0
}
