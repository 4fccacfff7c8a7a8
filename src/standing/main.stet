// standing POLICY LAPTOPS [--at TIME] [--laptop ID] [--json]
//
// Judges each laptop in a file against a policy, and prints its standing.
import cli
import io
import json
import standing { Laptop, Policy, assess, notice }
import system
import time

// Says whether each laptop is compliant, in grace, blocked or unknown, and what to fix.
data Options {
  policy: cli.File,         // the checks, baselines, updates and exceptions, as JSON
  laptops: cli.FileOrDash,  // one laptop on each line, as JSON
  at: time.Timestamp?,      // judge at this time, such as 2027-01-07T12:00:00Z, and not now
  laptop: Text?,            // print only this laptop
  json: Bool,               // print a line of JSON for each laptop
}

Options is cli.Cli {
  policy as "POLICY", laptops as "LAPTOPS", at as "--at TIME", laptop as "--laptop ID"
}

const exit_bad_input = 2
const exit_output_lost = 3

type Failure = bad_input(Text) | output_lost(Text)

// Prints the message on standard error, with any control characters escaped, and returns the code.
fn complain(exit_code: u8, message: Str) -> u8 {
  io.report(exit_code, "standing: {system.unquoted_line(message)}")
}

fn read_policy(file: cli.File) -> Policy {
  source = io.read(file.path()) catch e { fail Failure.bad_input("{e}") }
  Policy.from_json(source) catch e { fail Failure.bad_input("the policy is invalid: {e}") }
}

// A second line for a laptop is refused, since the laptop could then have two standings.
fn read_laptop(line: [u8], edit seen: Set<Text>) -> Laptop {
  laptop = json.decode_strict<Laptop>(line)
  if seen.has(laptop.id) { fail RepeatedLaptop { id: laptop.id } }
  seen.add(laptop.id)
  laptop
}

data RepeatedLaptop { id: Text }

RepeatedLaptop is Shown {
  fn text(self) -> Text { "{@id} is on an earlier line too" }
}

fn print_standing(policy: Policy, laptop: Laptop, now: Moment, as_json: Bool) {
  assessment = assess(policy, laptop, now)
  text = if as_json { json.encode(assessment) } else { notice(policy, assessment) }
  io.write_stdout(text + "\n") catch e { fail Failure.output_lost("the output is incomplete: {e}") }
}

// One bad line mustn't hide the rest of the fleet, so it's reported and the run goes on.
fn run(options: Options) -> u8 {
  policy = read_policy(options.policy)
  now = if options.at is some(at) { at.moment() } else { Clock.now() }
  var seen = Set<Text>(), line_number = 0, exit_code: u8 = 0
  io.reader_or_stdin(options.laptops.path()).each_line(line => {
    line_number += 1
    if line.trim().is_empty() { return }
    laptop = read_laptop(line, edit seen) catch e {
      exit_code = complain(exit_bad_input, "line {line_number} was skipped: {e}")
      return
    }

    if options.laptop is some(id) and id != laptop.id { return }
    print_standing(policy, laptop, now, options.json)
  }) catch io.Error(e) {
    fail Failure.bad_input("{e}")
  }

  if options.laptop is some(id) and not seen.has(id) {
    fail Failure.bad_input("there's no laptop {id}")
  }

  exit_code
}

fn main() -> u8 {
  options = cli.read<Options>("standing") catch e { return cli.report(e) }
  run(options) catch failure {
    match failure {
      :bad_input(message) => complain(exit_bad_input, message)
      :output_lost(message) => complain(exit_output_lost, message)
    }
  }
}
