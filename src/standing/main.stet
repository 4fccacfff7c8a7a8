// standing POLICY LAPTOPS [--at TIME] [--laptop ID] [--json] [--history FILE [--save]]
//
// Judges each laptop in a file against a policy, and prints its standing.
import cli
import file_changes { Snapshot }
import io
import json
import standing { Assessment, Laptop, Name, Policy, notice }
import system
import time
import ./histories { History }
import ./lines { Line }
import ./selections { select }

// Says whether each laptop is compliant, in grace, blocked or unknown, and what to fix.
data Options {
  policy: cli.File,         // the checks, baselines, updates and exceptions, as JSON
  laptops: cli.FileOrDash,  // one laptop on each line, as JSON
  at: time.Timestamp?,      // judge at this time, such as 2027-01-07T12:00:00Z, and not now
  laptop: Text?,            // print only this laptop
  json: Bool,               // print a line of JSON for each laptop
  history: cli.File?,       // judge with the laptops' records in this file
  save: Bool,               // update the records of the laptops that are printed
} where history is not none or not save, "--save needs --history"

Options is cli.Cli {
  policy as "POLICY",
  laptops as "LAPTOPS",
  at as "--at TIME",
  laptop as "--laptop ID",
  history as "--history FILE"
}

const exit_bad_input: u8 = 2
const exit_output_lost: u8 = 3

type Failure = bad_input(Text) | output_lost(Text)

// Prints the message on standard error, with any control characters escaped.
fn complain(message: Str) { Log.line("standing: {system.unquoted_line(message)}") }

fn read_policy(file: cli.File) -> Policy {
  source = io.read(file.path()) catch e { fail Failure.bad_input("{e}") }
  Policy.from_json(source) catch e { fail Failure.bad_input("the policy is invalid: {e}") }
}

fn read_snapshot(options: Options) -> Snapshot {
  file = options.history else return Snapshot { bytes: none }
  snapshot = file_changes.snapshot(file.path()) catch e { fail Failure.bad_input("{e}") }
  if snapshot.bytes is none and not options.save {
    fail Failure.bad_input("{io.error(file.path(), :missing)}")
  }

  snapshot
}

fn history_in(snapshot: Snapshot, now: Moment) -> History {
  source = snapshot.bytes else return History { saved_at: now, records: Map() }
  history = History.from_json(source) catch e {
    fail Failure.bad_input("the history is damaged: {e}")
  }

  if now < history.saved_at {
    fail Failure.bad_input("can't judge at {now}, as the history was saved at {history.saved_at}")
  }

  history
}

// If another run has saved since the snapshot, this fails, or it would erase that run's records.
fn save_history(file: cli.File, snapshot: Snapshot, history: History) {
  snapshot.replace_if_unchanged(file.path(), json.encode(history)) catch e {
    fail Failure.output_lost("the history couldn't be saved: {e}")
  }
}

fn print_standing(policy: Policy, assessment: Assessment, as_json: Bool) {
  text = if as_json { json.encode(assessment) } else { notice(policy, assessment) }
  io.write_stdout(text + "\n") catch e { fail Failure.output_lost("the output is incomplete: {e}") }
}

// Each laptop's lines, in the order of its first.
data Fleet { lines: Map<Name, List<Line>> = Map(), has_skipped_line: Bool = false }

// Whether some line was skipped, or has to be set aside for another.
fn Fleet.has_unused_line(self) -> Bool {
  @has_skipped_line or @lines.any((_, lines) => lines.size > 1)
}

type Skipped { reason: Text }

fn read_laptop(line: [u8], history: History, now: Moment) -> Laptop fails Skipped {
  laptop = json.decode_strict<Laptop>(line) catch e { fail Skipped { reason: "{e}" } }
  if history.records.get(laptop.id) is some(record) {
    record.check_against(laptop, now) catch e { fail Skipped { reason: "for {laptop.id}, {e}" } }
  }

  laptop
}

// One bad line mustn't hide the rest of the fleet, so it's reported and the reading goes on.
fn read_fleet(file: cli.FileOrDash, history: History, now: Moment) -> Fleet {
  var fleet = Fleet {}, number = 0
  io.reader_or_stdin(file.path()).each_line(line => {
    number += 1
    if line.trim().is_empty() { return }
    laptop = read_laptop(line, history, now) catch skipped {
      complain("line {number} was skipped: {skipped.reason}")
      fleet.has_skipped_line = true
      return
    }

    fleet.lines.get_or_insert(laptop.id, []).push(Line { number, laptop })
  }) catch io.Error(e) {
    fail Failure.bad_input("{e}")
  }

  fleet
}

fn name_lines_set_aside(lines: [Line], judged: Line) {
  for line in lines {
    if line.number == judged.number { continue }
    complain("line {line.number} was set aside for line {judged.number}: both are {line.laptop.id}")
  }
}

fn run(options: Options) -> u8 {
  // Nothing is written without --save, or once output has been lost.
  claim never uses files except [files.read, save_history]
  claim if not options.save { save_history never called }
  claim before save_history(_, _, _) { print_standing never failed }

  policy = read_policy(options.policy)
  snapshot = read_snapshot(options)
  now = if options.at is some(at) { at.moment() } else { Clock.now() }
  var history = history_in(snapshot, now)

  // Nothing is printed until the end, since any line may hold a laptop's latest report.
  fleet = read_fleet(options.laptops, history, now)
  for id, lines in fleet.lines {
    selection =
      select(policy, lines, now, history.records.get(id), has_history: options.history is not none)
    name_lines_set_aside(lines, selection.line)
    if options.laptop is some(wanted) and wanted != id { continue }
    judgment = selection.judge(policy, now)
    print_standing(policy, judgment.assessment, options.json)
    if options.save { history.records[id] = judgment.record }
  }

  if options.laptop is some(id) and not fleet.lines.has(id) {
    fail Failure.bad_input("there's no laptop {id}")
  }

  if options.save and options.history is some(file) {
    history.saved_at = now
    save_history(file, snapshot, history)
  }

  if fleet.has_unused_line() { exit_bad_input } else { 0 }
}

fn main() -> u8 {
  options = cli.read<Options>("standing") catch e { return cli.report(e) }
  run(options) catch failure {
    (exit_code, message) = match failure {
      :bad_input(message) => (exit_bad_input, message)
      :output_lost(message) => (exit_output_lost, message)
    }

    complain(message)
    exit_code
  }
}
