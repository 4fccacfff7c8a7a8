// Which line a laptop is judged by, when it's on several.
import random { Rng }
import standing { Name }
import server/scenarios { CommandResult }
import ../helpers { january, morning, noon }
import ./main { with_policy }
import ./runs { company, headlines, line_at, run_at, set_aside }

test "a laptop's latest report is judged, in the place of its first line" with scenarios {
  (older, newer) = (line_at(morning(6), firewall: true), line_at(morning(7), firewall: false))
  other = line_at(morning(7), firewall: true, id: "L2")
  (first, last, stderr) =
    each((older, newer, set_aside("L1", 1, 3)), (newer, older, set_aside("L1", 3, 1)))
  with_policy(company(), () => {
    expect headlines(run_at(noon(7), [first, other, last])) == ["L1: blocked", "L2: compliant"]
    expect headlines(run_at(noon(7), [first, other, last], "--laptop L1")) == ["L1: blocked"]
    for options in ["", "--json", "--laptop L1", "--laptop L2"] {
      expect run_at(noon(7), [first, other, last], options) == CommandResult {
        exit_code: 2,
        stdout: run_at(noon(7), [newer, other], options).stdout,
        stderr,
      }
    }
  })
}

test "a line with no report is older than any that has one" with scenarios {
  lines = [line_at(morning(7), firewall: true), line_at(none), line_at(morning(6), firewall: false)]
  with_policy(company(), () => {
    result = run_at(noon(7), lines)
    expect result.exit_code == 2 and headlines(result) == ["L1: compliant"]
    expect result.stderr == set_aside("L1", 2, 1) + set_aside("L1", 3, 1)
  })
}

test "of two reports from one moment, the worse is judged" with scenarios {
  // The good one gives that moment in another time zone.
  good = `{"id": "L1", "groups": [], "report": {"reported_at": "2027-01-07T12:00:00+01:00",`
    + ` "facts": {"firewall": {"value": true}}}}`
  bad = line_at(morning(7), firewall: false)
  lines = each([good, bad], [bad, good])
  with_policy(company(), () => { expect headlines(run_at(noon(7), lines)) == ["L1: blocked"] })
}

test "a report from the future ties with the latest one that isn't" with scenarios {
  (later, current, headline) =
    each((true, false, "L1: blocked"), (false, true, "L1: blocked"), (true, true, "L1: unknown"))
  lines = [line_at(january(20), firewall: later), line_at(morning(7), firewall: current)]
  with_policy(company(), () => {
    expect headlines(run_at(noon(7), lines)) == [headline]
    expect headlines(run_at(noon(7), lines.reversed())) == [headline]
  })
}

// A drawn line, whose `sent` is its place in `report_times`, or -1 if it has no report.
data Drawn { id: Name, sent: Int, firewall: Bool, is_finance: Bool }

// These are in order. The first is stale, the fourth is at noon, and the last two are after it.
fn report_times() -> List<Moment> {
  [january(1), morning(6), morning(7), noon(7), january(8), january(20)]
}

// These run from worst to best.
const standings: List<Text> = ["blocked", "unknown", "in grace", "compliant"]

fn some_line(edit rng: Rng) -> Drawn {
  Drawn {
    id: "L{rng.below(3)}",
    sent: [-1, 0, 1, 1, 2, 2, 2, 3, 4, 5][rng.below(10)],
    firewall: rng.below(4) > 0,
    is_finance: rng.below(2) == 0,
  }
}

fn Drawn.text(self) -> Text {
  groups: List<Name> = if @is_finance { ["finance"] } else { [] }
  line_at(report_times().get(@sent), firewall: @firewall, lock: 10, id: @id, groups: groups)
}

fn Drawn.standing(self) -> Str {
  if @sent >= 0 and not @firewall { return "blocked" }
  if @sent is not 1..=3 { return "unknown" }
  if @is_finance { "in grace" } else { "compliant" }
}

// The index of the line that the laptop should be judged by.
fn expected_line(lines: [Drawn], id: Str) -> Int {
  own = lines.filter(line => line.id == id).map(line => line.sent)
  var tied = own.filter(sent => sent > 3)
  if own.filter(sent => 0 <= sent <= 3).max() is some(latest) { tied.push(latest) }
  if tied.is_empty() { tied.push(-1) }
  for standing in standings {
    for index, line in lines {
      if line.id == id and tied.has(line.sent) and line.standing() == standing { return index }
    }
  }

  panic("the laptop has a line")
}

fn expect_one_standing_each(edit rng: Rng) {
  var lines = List.filled_by(1 + rng.below(8), _ => some_line(edit rng))
  judged = Set.of(lines.map(line => line.id)).keys().map(id => lines[expected_line(lines, id)])
  var complaints = List<Text>()
  for index, line in lines {
    chosen = expected_line(lines, line.id)
    if index != chosen {
      complaints.push(set_aside(line.id, index + 1, chosen + 1).trim_end())
    }
  }

  // The output is what the judged lines would get by themselves.
  options = ["", "--json", "--laptop {lines[0].id}"][rng.below(3)]
  result = run_at(noon(7), lines.map(line => line.text()), options)
  expect result.stdout == run_at(noon(7), judged.map(line => line.text()), options).stdout
  expect result.stderr.lines().map(line => copy line).sorted() == complaints.sorted()
  expect result.exit_code == if complaints.is_empty() { 0 } else { 2 }

  rng.shuffle(edit lines)
  expect headlines(run_at(noon(7), lines.map(line => line.text()))).sorted()
    == judged.map(line => "{line.id}: {line.standing()}").sorted()
}

test "each laptop gets one standing, whatever the order of its lines" with scenarios {
  var rng = random.new(2027)
  with_policy(company(), () => {
    for _ in 0..200 { expect_one_standing_each(edit rng) }
  })
}

test "each laptop gets one standing in new fleets" (seed: u32) with scenarios {
  var rng = random.new(seed)
  with_policy(company(), () => expect_one_standing_each(edit rng))
}
