// What the command's tests share: a policy, and one way each to write a line and to run it.
import json
import random { Rng }
import standing { Baseline, Check, Definition, Fact, Laptop, Name, Report }
import time
import server/scenarios { CommandResult, run_command, write_file }
import ../helpers { december, firewall_on, january, lock, lock_within, morning }

// Every laptop needs a firewall. From February 1, those in finance need a lock of at most 5
// minutes.
pub fn company() -> Definition {
  Definition {
    groups: ["finance"],
    checks: [
      Check { id: "firewall", title: "Firewall", kind: :flag, max_age_hours: 72, grace_hours: 48 },
      lock(),
    ],
    baselines: [
      Baseline { id: "company", due: december(1), rules: [firewall_on()] },
      Baseline { id: "money", groups: ["finance"], due: january(32), rules: [lock_within(5)] },
    ],
  }
}

// The runs that follow judge by this policy.
pub fn write_policy(definition: Definition) { write_file("policy", json.encode(definition)) }

// A laptop's line, with a report from `at` that has just the facts that are given. With no time,
// the laptop has never reported.
pub fn line_at(
  at: Moment?,
  firewall: Bool? = none,
  lock: Int? = none,
  os: Str? = none,
  id: Name = "L1",
  groups: List<Name> = [],
) -> Text {
  var facts = Map<Text, Fact>()
  if firewall is some(is_on) { facts["firewall"] = Fact { value: :bool(is_on) } }
  if lock is some(minutes) { facts["lock"] = Fact { value: json.from_int(minutes) } }
  if os is some(version) { facts["os"] = Fact { value: :text(version) } }
  json.encode(Laptop { id, groups, report: at.map(reported_at => Report { reported_at, facts }) })
}

// L1 and L2 report in the morning of this day. Their firewalls are on only on January 1.
pub fn fleet_on(day: Int) -> List<Text> {
  ["L1", "L2"].map(id => line_at(morning(day), firewall: day == 1, id: id))
}

// A line of L1's, and the day of its report if it has one.
pub data Dated { day: Int?, text: Text }

pub fn some_dated_line(day: Int, edit rng: Rng) -> Dated {
  if rng.below(8) == 0 { return Dated { day: none, text: line_at(none) } }
  sent = day - rng.below(4)
  Dated { day: sent, text: line_at(morning(sent), firewall: rng.below(2) == 0) }
}

// This dates a leftover line.
pub fn in_2051() -> Moment {
  time.parse("2051-01-01T00:00:00Z") else panic("that's a time")
}

pub const saving = "--history h --save"

pub fn arguments_at(now: Moment, options: Str, laptops: Str = "-") -> Text {
  "policy {laptops} --at {now} {options}"
}

// Runs the command on these lines.
pub fn run_at(now: Moment, lines: [Text], options: Str = "") -> CommandResult {
  run_command(arguments_at(now, options), input: lines.join("\n"))
}

// The first line of each notice.
pub fn headlines(result: CommandResult) -> List<Text> {
  result.stdout.lines()
    .filter(text => not text.is_empty() and not text.starts_with(" "))
    .map(text => copy text)
}

// Each laptop's headline, with its deadline.
pub fn deadlines(result: CommandResult) -> List<Text> {
  times = result.stdout.lines().filter_map(text => text.cut_text(" deadline: ").1)
  List.filled_by(times.size, i => "{headlines(result)[i]}, {times[i].first_bytes(16)}")
}

// What the command says of a line that's set aside.
pub fn set_aside(id: Str, number: Int, judged: Int) -> Text {
  "standing: line {number} was set aside for line {judged}: both are {id}\n"
}
