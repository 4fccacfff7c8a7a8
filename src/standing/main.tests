// These tests run the real main on a simulated machine.
import random { Rng }
import standing { Definition, Name, Update, assess }
import tasks
import server/scenarios {
  CommandResult, check_all_or_nothing, check_concurrent, read_file, run_command, set_disk_fault,
  start_command, write_file,
}
import ../helpers {
  december, exception_for, january, lock_within, march, morning, noon, os, os_update,
}
import ./runs {
  arguments_at, company, deadlines, headlines, in_2051, line_at, run_at, saving, set_aside,
  write_policy,
}

const policy_file: [u8] = embed "../../example/policy.json"
const laptops_file: [u8] = embed "../../example/laptops.jsonl"

const at_noon = "--at 2027-01-07T12:00:00Z"

// Plays the scene on a machine that has the example's policy and laptops.
pub fn with_example(scene: fn()) {
  files = [("policy", policy_file), ("laptops", laptops_file)]
  scenarios.run(main, autostart: false, files: files, scene)
}

// The same, with this policy in place of the example's.
pub fn with_policy(definition: Definition, scene: fn()) {
  with_example(() => {
    write_policy(definition)
    scene()
  })
}

test "each laptop of the example gets its standing, in order" with scenarios {
  with_example(() => {
    result = run_command("policy laptops {at_noon}")
    expect result.exit_code == 0 and result.stderr == ""
    expect headlines(result) == [
      "ann-mac: in grace",
      "bo-mac: blocked",
      "cy-lab: compliant",
      "di-lab: blocked",
      "ed-mac: unknown",
    ]
  })
}

test "one laptop, as JSON" with scenarios {
  expected = `
    {"laptop":"di-lab","judged_at":"2027-01-07T12:00:00.000Z","standing":"blocked",
    "next_deadline":{"at":"2026-06-01T00:00:00.000Z","check":"firewall"},
    "report_by":null,"unknown_groups":[],"fixes":[
    {"deadline":"2026-06-01T00:00:00.000Z","action":{"type":"restore_safeguard",
    "safeguard":{"check":"vpn","expected":{"one_of":["always_on"]}},
    "exception":"EX-8","covers":"firewall"}},
    {"deadline":"2026-06-01T00:00:00.000Z",
    "action":{"type":"change","check":"firewall","expected":{"equals":true},"risks":[]}}],
    "findings":[
    {"check":"encryption","status":"passed","reported":true,"freshness":"fresh",
    "expected":{"equals":true},"required_by":["company"],"unmet":[],"deadline":null,
    "unknown_at":"2027-01-14T08:00:00.000Z","grace_began":null,"exceptions":[]},
    {"check":"firewall","status":"overdue","reported":false,"freshness":"fresh",
    "expected":{"equals":true},"required_by":["company"],
    "unmet":[{"source":"company","expected":{"equals":true},"due":"2026-06-01T00:00:00.000Z"}],
    "deadline":"2026-06-01T00:00:00.000Z","unknown_at":null,"grace_began":null,
    "exceptions":[{"id":"EX-8","state":"lapsed","expires":"2027-03-01T00:00:00.000Z",
    "failed_safeguards":[{"check":"vpn","expected":{"one_of":["always_on"]}}],
    "unconfirmed_safeguards":[]}]},
    {"check":"lock_minutes","status":"passed","reported":10,"freshness":"fresh",
    "expected":{"between":[1,15]},"required_by":["company"],"unmet":[],"deadline":null,
    "unknown_at":"2027-01-10T08:00:00.000Z","grace_began":null,"exceptions":[]}]}
    `.replace("\n", "")
  with_example(() => {
    expect run_command("policy laptops {at_noon} --json --laptop di-lab")
      == CommandResult { stdout: expected + "\n" }
  })
}

test "without --at, it judges by the clock" with scenarios {
  with_example(() => {
    before = Clock.now()
    output = json.parse(run_command("policy laptops --json --laptop bo-mac").stdout)
    expect before <= output.at("judged_at").decode<Moment>() <= Clock.now()
  })
}

test "a bad or repeated line is reported, and the other laptops are still judged" with scenarios {
  input = `
    {"id": "a", "groups": []}
    {"id": 1}

    {"id": "a", "groups": ["mac"]}
    {"id": "b", "groups": []}
    `
  with_example(() => {
    result = run_command("policy - {at_noon}", input: input)
    expect result.exit_code == 2 and headlines(result) == ["a: unknown", "b: unknown"]
    expect result.stderr.lines() == [
      `standing: line 2 was skipped: "id": must be a string`,
      "standing: line 4 was set aside for line 1: both are a",
    ]
  })
}

test "a laptop's latest report is judged, in the place of its first line" with scenarios {
  (older, newer) = (line_at(morning(6), firewall: true), line_at(morning(7), firewall: false))
  other = line_at(morning(7), firewall: true, id: "L2")
  (first, last, stderr) =
    each((older, newer, set_aside("L1", 1, 3)), (newer, older, set_aside("L1", 3, 1)))
  with_policy(company(), () => {
    expect headlines(run_at(noon(7), [first, other, last])) == ["L1: blocked", "L2: compliant"]
    expect headlines(run_at(noon(7), [first, other, last], "--laptop L1")) == ["L1: blocked"]
    for options in ["", "--json", "--laptop L1", "--laptop L2"] {
      expect run_at(noon(7), [first, other, last], options) == CommandResult {
        exit_code: 2,
        stdout: run_at(noon(7), [newer, other], options).stdout,
        stderr,
      }
    }
  })
}

test "a line with no report is older than any that has one" with scenarios {
  lines = [line_at(morning(7), firewall: true), line_at(none), line_at(morning(6), firewall: false)]
  with_policy(company(), () => {
    result = run_at(noon(7), lines)
    expect result.exit_code == 2 and headlines(result) == ["L1: compliant"]
    expect result.stderr == set_aside("L1", 2, 1) + set_aside("L1", 3, 1)
  })
}

test "of two reports from one moment, the worse is judged" with scenarios {
  // The good one gives that moment in another time zone.
  good = `{"id": "L1", "groups": [], "report": {"reported_at": "2027-01-07T12:00:00+01:00",`
    + ` "facts": {"firewall": {"value": true}}}}`
  bad = line_at(morning(7), firewall: false)
  lines = each([good, bad], [bad, good])
  with_policy(company(), () => { expect headlines(run_at(noon(7), lines)) == ["L1: blocked"] })
}

test "a report from the future ties with the latest one that isn't" with scenarios {
  (later, current, headline) =
    each((true, false, "L1: blocked"), (false, true, "L1: blocked"), (true, true, "L1: unknown"))
  lines = [line_at(january(20), firewall: later), line_at(morning(7), firewall: current)]
  with_policy(company(), () => {
    expect headlines(run_at(noon(7), lines)) == [headline]
    expect headlines(run_at(noon(7), lines.reversed())) == [headline]
  })
}

// A drawn line, whose `sent` is its place in `report_times`, or -1 if it has no report.
data Drawn { id: Name, sent: Int, firewall: Bool, is_finance: Bool }

// These are in order. The first is stale, the fourth is at noon, and the last two are after it.
fn report_times() -> List<Moment> {
  [january(1), morning(6), morning(7), noon(7), january(8), january(20)]
}

// These run from worst to best.
const standings: List<Text> = ["blocked", "unknown", "in grace", "compliant"]

fn some_line(edit rng: Rng) -> Drawn {
  Drawn {
    id: "L{rng.below(3)}",
    sent: [-1, 0, 1, 1, 2, 2, 2, 3, 4, 5][rng.below(10)],
    firewall: rng.below(4) > 0,
    is_finance: rng.below(2) == 0,
  }
}

fn Drawn.text(self) -> Text {
  groups: List<Name> = if @is_finance { ["finance"] } else { [] }
  line_at(report_times().get(@sent), firewall: @firewall, lock: 10, id: @id, groups: groups)
}

fn Drawn.standing(self) -> Str {
  if @sent >= 0 and not @firewall { return "blocked" }
  if @sent is not 1..=3 { return "unknown" }
  if @is_finance { "in grace" } else { "compliant" }
}

// The index of the line that the laptop should be judged by.
fn expected_line(lines: [Drawn], id: Str) -> Int {
  own = lines.filter(line => line.id == id).map(line => line.sent)
  var tied = own.filter(sent => sent > 3)
  if own.filter(sent => 0 <= sent <= 3).max() is some(latest) { tied.push(latest) }
  if tied.is_empty() { tied.push(-1) }
  for standing in standings {
    for index, line in lines {
      if line.id == id and tied.has(line.sent) and line.standing() == standing { return index }
    }
  }

  panic("the laptop has a line")
}

fn expect_one_standing_each(edit rng: Rng) {
  var lines = List.filled_by(1 + rng.below(8), _ => some_line(edit rng))
  judged = Set.of(lines.map(line => line.id)).keys().map(id => lines[expected_line(lines, id)])
  var complaints = List<Text>()
  for index, line in lines {
    chosen = expected_line(lines, line.id)
    if index != chosen {
      complaints.push(set_aside(line.id, index + 1, chosen + 1).trim_end())
    }
  }

  // The output is what the judged lines would get by themselves.
  options = ["", "--json", "--laptop {lines[0].id}"][rng.below(3)]
  result = run_at(noon(7), lines.map(line => line.text()), options)
  expect result.stdout == run_at(noon(7), judged.map(line => line.text()), options).stdout
  expect result.stderr.lines().map(line => copy line).sorted() == complaints.sorted()
  expect result.exit_code == if complaints.is_empty() { 0 } else { 2 }

  rng.shuffle(edit lines)
  expect headlines(run_at(noon(7), lines.map(line => line.text()))).sorted()
    == judged.map(line => "{line.id}: {line.standing()}").sorted()
}

test "each laptop gets one standing, whatever the order of its lines" with scenarios {
  var rng = random.new(2027)
  with_policy(company(), () => {
    for _ in 0..200 { expect_one_standing_each(edit rng) }
  })
}

test "each laptop gets one standing in new fleets" (seed: u32) with scenarios {
  var rng = random.new(seed)
  with_policy(company(), () => expect_one_standing_each(edit rng))
}

test "a missing file, a missing laptop or an invalid policy prints no standing" with scenarios {
  (arguments, message) = each(
    ("x laptops", `"x": no such file or folder`),
    ("policy x", `"x": no such file or folder`),
    ("policy laptops --laptop zed", "there's no laptop zed"),
    ("empty laptops", `the policy is invalid: "checks": is needed`),
  )
  with_example(() => {
    write_file("empty", `{}`)
    expect run_command(arguments) == CommandResult { exit_code: 2, stderr: "standing: {message}\n" }
  })
}

test "output that's lost is reported" with scenarios {
  with_example(() => {
    process = start_command("policy laptops")
    process.close_output()
    expect process.wait_for_exit(1m) == 3
  })
}

// Changes one byte, or cuts the input off there.
fn damaged(input: [u8], position: u16, new_byte: u8?) -> List<u8> {
  var bytes = copy input
  index = Int(position) % bytes.size
  if new_byte is some(byte) { bytes[index] = byte } else { bytes.truncate(index) }
  bytes
}

// Input may be refused, but once it's accepted, it has to be judged and printed.
fn judge_if_valid(policy_source: [u8], laptops_source: [u8]) {
  policy = Policy.from_json(policy_source) catch _ { return }
  for line in laptops_source.split('\n') {
    laptop = json.decode_strict<Laptop>(line) catch _ { continue }
    assessment = assess(policy, laptop, noon(7))
    expect not notice(policy, assessment).is_empty() and not json.encode(assessment).is_empty()
  }
}

test "damaged input causes no panic and no hang" (position: u16, new_byte: u8?) {
  tasks.isolated(limits: tasks.Limits { cpu: :total(5s), memory: 1 << 28 }, () => {
    judge_if_valid(damaged(policy_file, position, new_byte), laptops_file)
    judge_if_valid(policy_file, damaged(laptops_file, position, new_byte))
  })
}

// L1 and L2 report in the morning of this day. Their firewalls are on only on January 1.
fn fleet_on(day: Int) -> List<Text> {
  ["L1", "L2"].map(id => line_at(morning(day), firewall: day == 1, id: id))
}

test "only a run that saves begins grace for good, and only for the laptops it prints"
    with scenarios {
  with_policy(company(), () => {
    expect headlines(run_at(noon(1), fleet_on(1), saving)) == ["L1: compliant", "L2: compliant"]
    saved = read_file("h")
    expect deadlines(run_at(noon(7), fleet_on(7)))
      == ["L1: blocked, 2026-12-01 00:00", "L2: blocked, 2026-12-01 00:00"]
    expect deadlines(run_at(noon(7), fleet_on(7), "--history h"))
      == ["L1: in grace, 2027-01-09 12:00", "L2: in grace, 2027-01-09 12:00"]
    expect read_file("h") == saved
    expect deadlines(run_at(noon(8), fleet_on(8), "{saving} --laptop L1"))
      == ["L1: in grace, 2027-01-10 12:00"]

    result = run_at(noon(9), fleet_on(9) + ["nonsense"], saving)
    expect result.exit_code == 2
    expect deadlines(result) == ["L1: in grace, 2027-01-10 12:00", "L2: in grace, 2027-01-11 12:00"]
    expect deadlines(run_at(noon(10), fleet_on(10), saving))
      == ["L1: blocked, 2027-01-10 12:00", "L2: in grace, 2027-01-11 12:00"]
  })
}

test "a run can be repeated, but can't be from before the last save" with scenarios {
  with_policy(company(), () => {
    _ = run_at(noon(1), fleet_on(1), saving)
    first = run_at(noon(7), fleet_on(7), saving)
    saved = read_file("h")
    message = "can't judge at 2027-01-06T12:00:00.000Z, as the history was saved at 2027-01-07T12:00:00.000Z"
    for options in [saving, "--history h"] {
      expect run_at(noon(6), fleet_on(6), options)
        == CommandResult { exit_code: 2, stderr: "standing: {message}\n" }
      expect read_file("h") == saved
    }

    expect first.exit_code == 0
      and run_at(noon(7), fleet_on(7), saving) == first
      and read_file("h") == saved
  })
}

test "a save with no laptops keeps every record, and is still the last save" with scenarios {
  with_policy(company(), () => {
    _ = run_at(noon(1), fleet_on(1), saving)
    expect run_at(noon(7), [], saving) == CommandResult {}
    expect run_at(noon(6), fleet_on(6), saving).exit_code == 2
    expect headlines(run_at(noon(8), fleet_on(8), saving)) == ["L1: in grace", "L2: in grace"]
  })
}

test "a tie is broken with the record, which keeps what the real line began" with scenarios {
  // Without the record, the first line would be the worse.
  lines = [line_at(morning(7), firewall: false), line_at(january(20), firewall: true)]
  with_policy(company(), () => {
    _ = run_at(noon(1), fleet_on(1), saving)
    result = run_at(noon(7), lines, saving)
    expect headlines(result) == ["L1: unknown"] and result.stderr == set_aside("L1", 1, 2)
    expect deadlines(run_at(noon(8), fleet_on(8), saving))[0] == "L1: in grace, 2027-01-09 12:00"
  })
}

test "an old export doesn't lift a block" with scenarios {
  skipped = "standing: line 1 was skipped: for L1, the report of 2027-01-06T11:00:00.000Z"
    + " is older than the record's, of 2027-01-07T11:00:00.000Z\n"
  off = line_at(morning(7), firewall: false)
  old_export = ["L1", "L2"].map(id => line_at(morning(6), firewall: true, id: id))
  with_policy(company(), () => {
    expect headlines(run_at(noon(7), [off], saving)) == ["L1: blocked"]
    for options in ["--history h", "{saving} --laptop L2", saving] {
      result = run_at(noon(7) + 1h, old_export, options)
      expect headlines(result) == ["L2: compliant"]
      expect result.exit_code == 2 and result.stderr == skipped
    }

    for (now, line) in [(noon(7) + 2h, off), (noon(8), line_at(none))] {
      result = run_at(now, [line], saving)
      expect result.exit_code == 0 and headlines(result) == ["L1: blocked"]
    }
  })
}

test "an old report's line counts as one that can't be read" with scenarios {
  with_policy(company(), () => {
    _ = run_at(noon(7), [line_at(morning(7), firewall: false)], saving)
    saved = read_file("h")
    too_old = line_at(morning(6), firewall: true)
    alone = run_at(noon(8), [too_old], "{saving} --laptop L1")
    expect alone.exit_code == 2 and alone.stderr.ends_with("there's no laptop L1\n")
    expect read_file("h") == saved

    other = line_at(morning(8), firewall: true, id: "L2")
    result = run_at(noon(8), [too_old, other, line_at(morning(8), firewall: false)], saving)
    expect headlines(result) == ["L2: compliant", "L1: blocked"]
    expect result.stderr.lines().size == 1
  })
}

test "an old export uses up no grace, and a line from the future shuts out no report"
    with scenarios {
  with_policy(company(), () => {
    _ = run_at(noon(7), [line_at(morning(7), firewall: true)], saving)
    old_export = run_at(noon(7) + 1h, [line_at(morning(7) - 24h * 61, firewall: false)], saving)
    expect old_export.exit_code == 2 and old_export.stdout == ""
    expect deadlines(run_at(noon(20), [line_at(morning(20), firewall: false)], saving))
      == ["L1: in grace, 2027-01-22 12:00"]
    expect headlines(run_at(noon(21), [line_at(in_2051(), firewall: true)], saving))
      == ["L1: unknown"]
    result = run_at(noon(22), [line_at(morning(22), firewall: true)], saving)
    expect result.exit_code == 0 and headlines(result) == ["L1: compliant"]
  })
}

// A line of L1's, and the day of its report if it has one.
data Dated { day: Int?, text: Text }

fn some_dated_line(day: Int, edit rng: Rng) -> Dated {
  if rng.below(8) == 0 { return Dated { day: none, text: line_at(none) } }
  sent = day - rng.below(4)
  Dated { day: sent, text: line_at(morning(sent), firewall: rng.below(2) == 0) }
}

// Keeps two histories for a week, and leaves the old reports out of the second's files.
fn expect_old_reports_to_change_nothing(edit rng: Rng, name: Str) {
  var latest = 0
  for day in 5..12 {
    var lines = List.filled_by(1 + rng.below(3), _ => some_dated_line(day, edit rng))
    if rng.below(4) == 0 {
      lines.push(Dated { day: day + 2, text: line_at(morning(day + 2), firewall: true) })
    }

    kept: List<Text> =
      lines.map(line => if line.day is some(sent) and sent < latest { "" } else { line.text })
    result = run_at(noon(day), lines.map(line => line.text), "--history all-{name} --save")
    expected = run_at(noon(day), kept, "--history new-{name} --save")
    expect result.stdout == expected.stdout and read_file("all-{name}") == read_file("new-{name}")
    expect result.stderr.count("was skipped") == kept.count(line => line.is_empty())
    expect not expected.stderr.contains("was skipped")
    latest =
      max(latest, lines.filter_map(line => line.day).filter(sent => sent <= day).max() else 0)
  }
}

test "no report that's older than a saved one changes a notice or the history" with scenarios {
  var rng = random.new(2027)
  with_policy(company(), () => {
    for week in 0..40 { expect_old_reports_to_change_nothing(edit rng, "{week}") }
  })
}

// L1's line from the morning of this day, and then a good one from the future.
fn with_leftover(day: Int, firewall: Bool) -> List<Text> {
  [line_at(morning(day), firewall: firewall), line_at(in_2051(), firewall: true)]
}

test "a leftover line from the future hides neither a slip nor its fix" with scenarios {
  in_grace = """
    L1: unknown
      Next deadline: 2027-01-09 12:00 UTC, for Firewall
      To do:
        1. Now: Send a fresh report that includes Firewall.
        2. Before 2027-01-09 12:00 UTC: Set Firewall to true.
      Checks:
        unknown   Firewall: false (stale)
                  grace began 2027-01-07 12:00 UTC, and is given once in 30 days
                  company needs true, due 2027-01-09 12:00 UTC
    """
  with_policy(company(), () => {
    _ = run_at(noon(1), [line_at(morning(1), firewall: true)], saving)
    saved = read_file("h")
    expect deadlines(run_at(noon(7), with_leftover(7, firewall: false)))
      == ["L1: blocked, 2026-12-01 00:00"]
    for (day, options) in [(7, "--history h"), (7, saving), (8, saving)] {
      expect run_at(noon(day), with_leftover(day, firewall: false), options)
        == CommandResult { exit_code: 2, stdout: in_grace + "\n\n", stderr: set_aside("L1", 1, 2) }
      expect (read_file("h") == saved) == (options != saving)
    }

    expect deadlines(run_at(noon(9), with_leftover(9, firewall: false), saving))
      == ["L1: blocked, 2027-01-09 12:00"]
    fixed = run_at(noon(10), with_leftover(10, firewall: true), saving)
    expect fixed.exit_code == 2 and headlines(fixed) == ["L1: unknown"] and deadlines(fixed) == []
    expect fixed.stdout.contains("Firewall: true (misdated)")
  })
}

// Keeps two histories for a fortnight, and puts a good line from the future in the second's files.
fn expect_leftovers_to_hide_nothing(edit rng: Rng, name: Str) {
  for day in 5..19 {
    var lines = List.filled_by(1 + rng.below(3), _ => some_dated_line(day, edit rng).text)
    real = run_at(noon(day), lines, "--history real-{name} --save")
    lines.insert(rng.below(lines.size + 1), line_at(in_2051(), firewall: true))
    mixed = run_at(noon(day), lines, "--history mixed-{name} --save")
    expect mixed.stderr.count("was skipped") == real.stderr.count("was skipped")

    // The leftover can't show that the laptop is good, so at best it's unknown.
    [headline] = headlines(real) else continue
    expect headlines(mixed) == [if headline == "L1: blocked" { headline } else { "L1: unknown" }]
    expect mixed.stdout.lines().filter(line => line.contains(" deadline: "))
      == real.stdout.lines().filter(line => line.contains(" deadline: "))
  }
}

test "a good line from the future changes no block and no deadline" with scenarios {
  var rng = random.new(2027)
  with_policy(company(), () => {
    for name in 0..30 { expect_leftovers_to_hide_nothing(edit rng, "{name}") }
  })
}

// L1 needs no firewall while its lock is at most 5 minutes.
fn company_with_exception() -> Definition {
  exception = exception_for("firewall", "E1", december(1), march(1), [lock_within(5)])
  Definition { ..company(), exceptions: [exception] }
}

test "of two real lines that tie, the one whose record leads to the worse standing is taken in"
    with scenarios {
  // Both are compliant, but only the second leaves a bad value, which the leftover doesn't cover.
  (on, covered) =
    (line_at(morning(7), firewall: true, lock: 10), line_at(morning(7), firewall: false, lock: 5))
  leftover = line_at(in_2051(), firewall: true, lock: 10)
  lines = each([on, covered, leftover], [covered, on, leftover])
  with_policy(company_with_exception(), () => {
    expect headlines(run_at(noon(7), lines, saving)) == ["L1: blocked"]
  })
}

test "if either leads to the same standing, the first is taken in" with scenarios {
  (on, covered) =
    (line_at(morning(7), firewall: true, lock: 10), line_at(morning(7), firewall: false, lock: 5))
  (lines, shown) = each(([on, covered], "true (misdated)"), ([covered, on], "false (stale)"))
  with_policy(company_with_exception(), () => {
    result =
      run_at(noon(7), [lines[0], lines[1], line_at(in_2051(), firewall: true, lock: 5)], saving)
    expect headlines(result) == ["L1: unknown"] and result.stdout.contains("Firewall: {shown}")
  })
}

test "with a history, the order of a laptop's lines never changes its standing" with scenarios {
  var rng = random.new(2027)
  with_policy(company_with_exception(), () => {
    for name in 0..100 {
      earlier = line_at(morning(1), firewall: rng.below(2) == 0, lock: 5)
      _ = run_at(noon(1), [earlier], "--history {name} --save")
      var lines = List.filled_by(2 + rng.below(4), _ => {
        is_on = rng.below(2) == 0
        at = if rng.below(3) == 0 { in_2051() } else { morning(7) }
        line_at(at, firewall: is_on, lock: if rng.below(2) == 0 { 5 } else { 10 })
      })

      first = headlines(run_at(noon(7), lines, "--history {name}"))
      lines.reverse()
      expect headlines(run_at(noon(7), lines, "--history {name}")) == first
    }
  })
}

// This is how a history was first saved, so later versions have to read it too.
const saved_history = `
  {"saved_at":"2027-01-08T00:00:00.000Z","records":{"L1":{"laptop":"L1",
  "judged_at":"2027-01-07T13:00:00.000Z","checks":{"firewall":{"value":false,"is_passing":false,
  "grace":{"began":"2027-01-07T12:00:00.000Z","ends":"2027-01-09T12:00:00.000Z"}}}}}}
  `

test "a history from before reports' dates were kept shuts out no report" with scenarios {
  with_policy(company(), () => {
    write_file("h", saved_history)
    result = run_at(noon(8), [line_at(morning(6), firewall: true)], saving)
    expect result.exit_code == 0 and headlines(result) == ["L1: compliant"]
  })
}

test "a damaged history is refused, and left as it was" with scenarios {
  with_policy(company(), () => {
    write_file("h", saved_history)
    expect deadlines(run_at(noon(8), fleet_on(8), saving))[0] == "L1: in grace, 2027-01-09 12:00"
    for (piece, replacement) in [
      (saved_history, "not json"),
      (saved_history, ""),
      (saved_history, `{}`),
      (`}}}}}}`, `}}}}`),
      (`"laptop":"L1"`, `"laptop":"L2"`),
      (`"grace"`, `"grease"`),
      (`"checks"`, `"reported_at":"2027-01-07T14:00:00Z","checks"`),
      (`"value":false`, `"value":null`),
      ("01-07T13", "01-08T13"),
      ("01-07T12", "01-08T12"),
      ("01-09T12", "01-06T12"),
    ] {
      contents = saved_history.replace(piece, replacement)
      write_file("h", contents)
      result = run_at(noon(8), fleet_on(8), saving)
      expect result.exit_code == 2 and result.stdout == "" and read_file("h") == contents
      expect result.stderr.starts_with("standing: the history is damaged: ")
    }
  })
}

test "--save needs a history, and only --save creates one" with scenarios {
  with_policy(company(), () => {
    for options in ["--save", "--history h", "{saving} --laptop zed"] {
      result = run_at(noon(7), fleet_on(7), options)
      expect result.exit_code == 2 and result.stdout == "" and read_file("h") is none
    }
  })
}

// This is invalid, as a grace lasts at least an hour.
const zero_grace_hours = `
  {"checks": [
    {"id": "firewall", "title": "Firewall", "kind": "flag", "max_age_hours": 72, "grace_hours": 0}]}
  `

test "an invalid policy, lost output or a full disk leaves the history as it was" with scenarios {
  with_policy(company(), () => {
    _ = run_at(noon(1), fleet_on(1), saving)
    saved = read_file("h")

    write_file("policy", zero_grace_hours)
    refused = run_at(noon(7), fleet_on(7), saving)
    expect refused.exit_code == 2 and refused.stdout == "" and read_file("h") == saved

    write_policy(company())
    write_file("fleet", fleet_on(7).join("\n"))
    process = start_command(arguments_at(noon(7), saving, "fleet"))
    process.close_output()
    expect process.wait_for_exit(1m) == 3 and read_file("h") == saved

    set_disk_fault(:full)
    expect run_at(noon(7), fleet_on(7) + ["nonsense"], saving).exit_code == 3
      and read_file("h") == saved
  })
}

test "a save that's interrupted happens completely or not at all" with scenarios {
  is_first = each(true, false)
  with_policy(company(), () => {
    if not is_first { _ = run_at(noon(1), fleet_on(1), saving) }
    check_all_or_nothing(arguments_at(noon(7), saving), input: fleet_on(7).join("\n"))
  })
}

test "two runs at once lose neither's records" with scenarios {
  is_first = each(true, false)
  with_policy(company(), () => {
    if not is_first { _ = run_at(noon(1), fleet_on(1), saving) }
    check_concurrent(
      arguments_at(noon(7), "{saving} --laptop L1"),
      arguments_at(noon(7), "{saving} --laptop L2"),
      busy: ["changed"],
      first_input: fleet_on(7).join("\n"),
      second_input: fleet_on(7).join("\n"),
    )
  })
}

// The update os-15.2 is due on January 11. On January 5 comes os-15.3, which replaces these.
fn updates(take replaces: List<Name>) -> Definition {
  Definition {
    checks: [os()],
    updates: [
      Update { ..os_update("15.2", 1, 11), released: december(28) },
      Update { ..os_update("15.3", 5, 19), replaces },
    ],
  }
}

test "the JSON names only the update that has taken over" with scenarios {
  expected = `
    {"laptop":"L1","judged_at":"2027-01-07T12:00:00.000Z","standing":"in_grace",
    "next_deadline":{"at":"2027-01-19T00:00:00.000Z","check":"os"},
    "report_by":"2027-01-10T11:00:00.000Z","unknown_groups":[],"fixes":[
    {"deadline":"2027-01-19T00:00:00.000Z",
    "action":{"type":"change","check":"os","expected":{"min_version":"15.3"},"risks":[]}}],
    "findings":[{"check":"os","status":"in_grace","reported":"15.1","freshness":"fresh",
    "expected":{"min_version":"15.3"},"required_by":["os-15.3"],"unmet":[
    {"source":"os-15.3","expected":{"min_version":"15.3"},"due":"2027-01-19T00:00:00.000Z"}],
    "deadline":"2027-01-19T00:00:00.000Z","unknown_at":"2027-01-10T11:00:00.000Z",
    "grace_began":null,"exceptions":[]}]}
    `.replace("\n", "")
  with_policy(updates(["os-15.2"]), () => {
    expect run_at(noon(7), [line_at(morning(7), os: "15.1")], "--json")
      == CommandResult { stdout: expected + "\n" }
  })
}

test "a value from the history goes by the update that has taken over" with scenarios {
  with_policy(updates(["os-15.2"]), () => {
    expect deadlines(run_at(noon(4), [line_at(morning(4), os: "15.1")], saving))
      == ["L1: in grace, 2027-01-11 00:00"]
    result = run_at(noon(12), [line_at(morning(12))], saving)
    expect deadlines(result) == ["L1: unknown, 2027-01-19 00:00"]
    expect result.stdout.contains(`OS: "15.1" (stale)`) and not result.stdout.contains("15.2")
  })
}

test "a laptop that was saved as blocked stays so when its update is replaced" with scenarios {
  with_policy(updates([]), () => {
    expect headlines(run_at(noon(12), [line_at(morning(12), os: "15.1")], saving))
      == ["L1: blocked"]
    write_policy(updates(["os-15.2"]))
    expect run_at(noon(13), [line_at(morning(13), os: "15.1")], saving).stdout.trim_end() == """
      L1: blocked
        Missed deadline: 2027-01-11 00:00 UTC, for OS
        To do:
          1. Overdue: Update OS to 15.3 or later.
        Checks:
          overdue   OS: "15.1"
                    os-15.2 needs 15.2 or later, due 2027-01-11 00:00 UTC
                    os-15.3 needs 15.3 or later, due 2027-01-19 00:00 UTC
      """
    expect deadlines(run_at(noon(13), [line_at(morning(13), os: "15.1", id: "L2")], saving))
      == ["L2: in grace, 2027-01-19 00:00"]
    expect deadlines(run_at(noon(14), [line_at(morning(14))], saving))
      == ["L1: blocked, 2027-01-11 00:00"]
    result = run_at(noon(15), [line_at(morning(15), os: "15.2")], saving)
    expect deadlines(result) == ["L1: in grace, 2027-01-19 00:00"]
    expect result.stdout.contains("os-15.3 needs") and not result.stdout.contains("os-15.2")
  })
}

// Later versions have to read this too.
const history_with_miss = `
  {"saved_at":"2027-01-12T12:00:00.000Z","records":{"L1":{"laptop":"L1",
  "judged_at":"2027-01-12T12:00:00.000Z","reported_at":"2027-01-12T11:00:00.000Z",
  "checks":{"os":{"value":"15.1","is_passing":false}},"missed_updates":["os-15.2"]}}}
  `

test "a history is saved with each laptop's latest report and missed updates" with scenarios {
  with_policy(updates([]), () => {
    _ = run_at(noon(12), [line_at(morning(12), os: "15.1")], saving)
    expect read_file("h") == history_with_miss.replace("\n", "")
  })
}

// This is `updates([])` as IT would write it, with no `replaces` at all.
const without_replaces = `
  {"checks": [{"id": "os", "title": "OS", "kind": "version", "max_age_hours": 72}],
   "updates": [
    {"id": "os-15.2", "check": "os", "version": "15.2",
     "released": "2026-12-28T00:00:00Z", "due": "2027-01-11T00:00:00Z"},
    {"id": "os-15.3", "check": "os", "version": "15.3",
     "released": "2027-01-05T00:00:00Z", "due": "2027-01-19T00:00:00Z"}]}
  `

test "with replaces empty or left out, each update has its line" with scenarios {
  with_empty_list = json.encode(updates([]))
  expect with_empty_list.contains(`"replaces":[]`)
  policy = each<Text>(with_empty_list, without_replaces)
  with_example(() => {
    write_file("policy", policy)
    result = run_at(noon(7), [line_at(morning(7), os: "15.1")])
    expect deadlines(result) == ["L1: in grace, 2027-01-11 00:00"]
    expect result.stdout.contains("os-15.2 needs") and result.stdout.contains("os-15.3 needs")
  })
}

test "a policy that replaces what it can't is refused, with both ids" with scenarios {
  message = "the policy is invalid: os-15.3: it can't replace os-15.9, which isn't an update"
  with_policy(updates(["os-15.9"]), () => {
    expect run_at(noon(7), [line_at(morning(7), os: "15.1")])
      == CommandResult { exit_code: 2, stderr: "standing: {message}\n" }
  })
}
