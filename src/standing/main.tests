// These tests run the real main on a simulated machine.
import random { Rng }
import standing { assess }
import tasks
import server/scenarios {
  CommandResult, check_all_or_nothing, check_concurrent, read_file, run_command, set_disk_fault,
  start_command, write_file,
}

const policy_file: [u8] = embed "../../example/policy.json"
const laptops_file: [u8] = embed "../../example/laptops.jsonl"

// Every laptop needs a firewall. Those in finance will need a lock of at most 5 minutes too.
const small_policy = `
  {"groups": ["finance"],
   "checks": [
    {"id": "firewall", "title": "Firewall", "kind": "flag", "max_age_hours": 72,
     "grace_hours": 48},
    {"id": "lock", "title": "Lock", "kind": "number", "max_age_hours": 72}],
   "baselines": [
    {"id": "all", "due": "2026-12-01T00:00:00Z",
     "rules": [{"check": "firewall", "expected": {"equals": true}}]},
    {"id": "money", "groups": ["finance"], "due": "2027-02-01T00:00:00Z",
     "rules": [{"check": "lock", "expected": {"at_most": 5}}]}]}
  `

const at_noon = "--at 2027-01-07T12:00:00Z"

fn with_tool(scene: fn()) {
  scenarios.run(
    main,
    autostart: false,
    files: [
      ("policy", policy_file),
      ("laptops", laptops_file),
      ("small", small_policy),
      ("empty", `{}`),
    ],
    scene,
  )
}

// The first line of each notice.
fn headlines(result: CommandResult) -> List<Text> {
  result.stdout.lines()
    .filter(line => not line.is_empty() and not line.starts_with(" "))
    .map(line => copy line)
}

test "each laptop of the example gets its standing, in order" with scenarios {
  with_tool(() => {
    result = run_command("policy laptops {at_noon}")
    expect result.exit_code == 0 and result.stderr == ""
    expect headlines(result) == [
      "ann-mac: in grace",
      "bo-mac: blocked",
      "cy-lab: compliant",
      "di-lab: blocked",
      "ed-mac: unknown",
    ]
  })
}

test "one laptop, as JSON" with scenarios {
  expected = `
    {"laptop":"di-lab","judged_at":"2027-01-07T12:00:00.000Z","standing":"blocked",
    "next_deadline":{"at":"2026-06-01T00:00:00.000Z","check":"firewall"},
    "report_by":null,"unknown_groups":[],"fixes":[
    {"deadline":"2026-06-01T00:00:00.000Z","action":{"type":"restore_safeguard",
    "safeguard":{"check":"vpn","expected":{"one_of":["always_on"]}},
    "exception":"EX-8","covers":"firewall"}},
    {"deadline":"2026-06-01T00:00:00.000Z",
    "action":{"type":"change","check":"firewall","expected":{"equals":true},"risks":[]}}],
    "findings":[
    {"check":"encryption","status":"passed","reported":true,"freshness":"fresh",
    "expected":{"equals":true},"required_by":["company"],"unmet":[],"deadline":null,
    "unknown_at":"2027-01-14T08:00:00.000Z","grace_began":null,"exceptions":[]},
    {"check":"firewall","status":"overdue","reported":false,"freshness":"fresh",
    "expected":{"equals":true},"required_by":["company"],
    "unmet":[{"source":"company","expected":{"equals":true},"due":"2026-06-01T00:00:00.000Z"}],
    "deadline":"2026-06-01T00:00:00.000Z","unknown_at":null,"grace_began":null,
    "exceptions":[{"id":"EX-8","state":"lapsed","expires":"2027-03-01T00:00:00.000Z",
    "failed_safeguards":[{"check":"vpn","expected":{"one_of":["always_on"]}}],
    "unconfirmed_safeguards":[]}]},
    {"check":"lock_minutes","status":"passed","reported":10,"freshness":"fresh",
    "expected":{"between":[1,15]},"required_by":["company"],"unmet":[],"deadline":null,
    "unknown_at":"2027-01-10T08:00:00.000Z","grace_began":null,"exceptions":[]}]}
    `.replace("\n", "")
  with_tool(() => {
    expect run_command("policy laptops {at_noon} --json --laptop di-lab")
      == CommandResult { stdout: expected + "\n" }
  })
}

test "without --at, it judges by the clock" with scenarios {
  with_tool(() => {
    before = Clock.now()
    output = json.parse(run_command("policy laptops --json --laptop bo-mac").stdout)
    expect before <= output.at("judged_at").decode<Moment>() <= Clock.now()
  })
}

test "a bad or repeated line is reported, and the other laptops are still judged" with scenarios {
  input = `
    {"id": "a", "groups": []}
    {"id": 1}

    {"id": "a", "groups": ["mac"]}
    {"id": "b", "groups": []}
    `
  with_tool(() => {
    result = run_command("policy - {at_noon}", input: input)
    expect result.exit_code == 2 and headlines(result) == ["a: unknown", "b: unknown"]
    expect result.stderr.lines() == [
      `standing: line 2 was skipped: "id": must be a string`,
      "standing: line 4 was set aside for line 1: both are a",
    ]
  })
}

const yesterday = "2027-01-06T06:00:00Z"
const today = "2027-01-07T11:00:00Z"

// The line of a laptop whose lock is 10 minutes.
fn reporting(id: Str, at: Str, firewall: Bool, groups: Str = "[]") -> Text {
  `{"id": "ID", "groups": GROUPS, "report": {"reported_at": "AT", "facts": FACTS}}`
    .replace("FACTS", `{"firewall": {"value": FIREWALL}, "lock": {"value": 10}}`)
    .replace("FIREWALL", "{firewall}")
    .replace("GROUPS", groups)
    .replace("AT", at)
    .replace("ID", id)
}

fn never_reported(id: Str) -> Text { json.encode(Laptop { id, groups: [] }) }

fn run_on(lines: [Text], options: Str = "") -> CommandResult {
  run_command("small - {at_noon} {options}", input: lines.join("\n"))
}

fn set_aside(id: Str, line: Int, judged: Int) -> Text {
  "standing: line {line} was set aside for line {judged}: both are {id}\n"
}

test "a laptop's latest report is judged, in the place of its first line" with scenarios {
  (older, newer) = (reporting("L1", yesterday, true), reporting("L1", today, false))
  other = reporting("L2", today, true)
  (first, last, stderr) =
    each((older, newer, set_aside("L1", 1, 3)), (newer, older, set_aside("L1", 3, 1)))
  with_tool(() => {
    expect headlines(run_on([first, other, last])) == ["L1: blocked", "L2: compliant"]
    expect headlines(run_on([first, other, last], "--laptop L1")) == ["L1: blocked"]
    for options in ["", "--json", "--laptop L1", "--laptop L2"] {
      expect run_on([first, other, last], options)
        == CommandResult { exit_code: 2, stdout: run_on([newer, other], options).stdout, stderr }
    }
  })
}

test "a line with no report is older than any that has one" with scenarios {
  lines = [reporting("L1", today, true), never_reported("L1"), reporting("L1", yesterday, false)]
  with_tool(() => {
    result = run_on(lines)
    expect result.exit_code == 2 and headlines(result) == ["L1: compliant"]
    expect result.stderr == set_aside("L1", 2, 1) + set_aside("L1", 3, 1)
  })
}

test "of two reports from one moment, the worse is judged" with scenarios {
  (good, bad) = (reporting("L1", "2027-01-07T12:00:00+01:00", true), reporting("L1", today, false))
  lines = each([good, bad], [bad, good])
  with_tool(() => { expect headlines(run_on(lines)) == ["L1: blocked"] })
}

const future = "2027-01-20T00:00:00Z"

test "a report from the future ties with the latest one that isn't" with scenarios {
  (later, current, headline) =
    each((true, false, "L1: blocked"), (false, true, "L1: blocked"), (true, true, "L1: unknown"))
  lines = [reporting("L1", future, later), reporting("L1", today, current)]
  with_tool(() => {
    expect headlines(run_on(lines)) == [headline]
    expect headlines(run_on(lines.reversed())) == [headline]
  })
}

// A drawn line, whose `sent` is its place in `report_times`, or -1 if it has no report.
data Drawn { id: Text, sent: Int, firewall: Bool, is_finance: Bool }

// These are in order. The first is stale, the fourth is at noon, and the last two are after it.
const report_times: List<Text> = [
  "2027-01-01T00:00:00Z",
  yesterday,
  today,
  "2027-01-07T12:00:00Z",
  "2027-01-08T00:00:00Z",
  future,
]

// These run from worst to best.
const standings: List<Text> = ["blocked", "unknown", "in grace", "compliant"]

fn some_line(edit rng: Rng) -> Drawn {
  Drawn {
    id: "L{rng.below(3)}",
    sent: [-1, 0, 1, 1, 2, 2, 2, 3, 4, 5][rng.below(10)],
    firewall: rng.below(4) > 0,
    is_finance: rng.below(2) == 0,
  }
}

fn Drawn.text(self) -> Text {
  at = report_times.get(@sent) else return never_reported(@id)
  reporting(@id, at, @firewall, if @is_finance { `["finance"]` } else { "[]" })
}

fn Drawn.standing(self) -> Str {
  if @sent >= 0 and not @firewall { return "blocked" }
  if @sent is not 1..=3 { return "unknown" }
  if @is_finance { "in grace" } else { "compliant" }
}

// The index of the line that the laptop should be judged by.
fn expected_line(lines: [Drawn], id: Str) -> Int {
  own = lines.filter(line => line.id == id).map(line => line.sent)
  var tied = own.filter(sent => sent > 3)
  if own.filter(sent => 0 <= sent <= 3).max() is some(latest) { tied.push(latest) }
  if tied.is_empty() { tied.push(-1) }
  for standing in standings {
    for index, line in lines {
      if line.id == id and tied.has(line.sent) and line.standing() == standing { return index }
    }
  }

  panic("the laptop has a line")
}

fn expect_one_standing_each(edit rng: Rng) {
  var lines = List.filled_by(1 + rng.below(8), _ => some_line(edit rng))
  judged = Set.of(lines.map(line => line.id)).keys().map(id => lines[expected_line(lines, id)])
  var complaints = List<Text>()
  for index, line in lines {
    chosen = expected_line(lines, line.id)
    if index != chosen {
      complaints.push(set_aside(line.id, index + 1, chosen + 1).trim_end())
    }
  }

  // The output is what the judged lines would get by themselves.
  options = ["", "--json", "--laptop {lines[0].id}"][rng.below(3)]
  result = run_on(lines.map(line => line.text()), options)
  expect result.stdout == run_on(judged.map(line => line.text()), options).stdout
  expect result.stderr.lines().map(line => copy line).sorted() == complaints.sorted()
  expect result.exit_code == if complaints.is_empty() { 0 } else { 2 }

  rng.shuffle(edit lines)
  expect headlines(run_on(lines.map(line => line.text()))).sorted()
    == judged.map(line => "{line.id}: {line.standing()}").sorted()
}

test "each laptop gets one standing, whatever the order of its lines" with scenarios {
  var rng = random.new(2027)
  with_tool(() => {
    for _ in 0..200 { expect_one_standing_each(edit rng) }
  })
}

test "each laptop gets one standing in new fleets" (seed: u32) with scenarios {
  var rng = random.new(seed)
  with_tool(() => expect_one_standing_each(edit rng))
}

test "a missing file, a missing laptop or an invalid policy prints no standing" with scenarios {
  (arguments, message) = each(
    ("x laptops", `"x": no such file or folder`),
    ("policy x", `"x": no such file or folder`),
    ("policy laptops --laptop zed", "there's no laptop zed"),
    ("empty laptops", `the policy is invalid: "checks": is needed`),
  )
  with_tool(() => {
    expect run_command(arguments) == CommandResult { exit_code: 2, stderr: "standing: {message}\n" }
  })
}

test "output that's lost is reported" with scenarios {
  with_tool(() => {
    process = start_command("policy laptops")
    process.close_output()
    expect process.wait_for_exit(1m) == 3
  })
}

// Changes one byte, or cuts the input off there.
fn damaged(input: [u8], position: u16, new_byte: u8?) -> List<u8> {
  var bytes = copy input
  index = Int(position) % bytes.size
  if new_byte is some(byte) { bytes[index] = byte } else { bytes.truncate(index) }
  bytes
}

// Input may be refused, but once it's accepted, it has to be judged and printed.
fn judge_if_valid(policy_source: [u8], laptops_source: [u8]) {
  policy = Policy.from_json(policy_source) catch _ { return }
  for line in laptops_source.split('\n') {
    laptop = json.decode_strict<Laptop>(line) catch _ { continue }
    assessment = assess(policy, laptop, Moment.from_seconds(1_799_323_200))
    expect not notice(policy, assessment).is_empty() and not json.encode(assessment).is_empty()
  }
}

test "damaged input causes no panic and no hang" (position: u16, new_byte: u8?) {
  tasks.isolated(limits: tasks.Limits { cpu: :total(5s), memory: 1 << 28 }, () => {
    judge_if_valid(damaged(policy_file, position, new_byte), laptops_file)
    judge_if_valid(policy_file, damaged(laptops_file, position, new_byte))
  })
}

const saving = "--history h --save"

fn arguments_for(day: Int, options: Str, laptops: Str = "-") -> Text {
  "small {laptops} --at 2027-01-{day.zero_pad(2)}T12:00:00Z {options}"
}

// L1 and L2 report at 11:00 on this day of January. Their firewalls are on only on the first.
fn fleet_on(day: Int) -> Text {
  ["L1", "L2"].map(id => reporting(id, "2027-01-{day.zero_pad(2)}T11:00:00Z", day == 1)).join("\n")
}

fn run_day(day: Int, options: Str = saving, more_input: Str = "") -> CommandResult {
  run_command(arguments_for(day, options), input: "{fleet_on(day)}\n{more_input}")
}

// Each laptop's headline, with its deadline.
fn deadlines(result: CommandResult) -> List<Text> {
  times = result.stdout.lines().filter_map(line => line.cut_text(" deadline: ").1)
  List.filled_by(times.size, i => "{headlines(result)[i]}, {times[i].first_bytes(16)}")
}

test "only a run that saves begins grace for good, and only for the laptops it prints"
    with scenarios {
  with_tool(() => {
    expect headlines(run_day(1)) == ["L1: compliant", "L2: compliant"]
    saved = read_file("h")
    expect deadlines(run_day(7, ""))
      == ["L1: blocked, 2026-12-01 00:00", "L2: blocked, 2026-12-01 00:00"]
    expect deadlines(run_day(7, "--history h"))
      == ["L1: in grace, 2027-01-09 12:00", "L2: in grace, 2027-01-09 12:00"]
    expect read_file("h") == saved
    expect deadlines(run_day(8, "{saving} --laptop L1")) == ["L1: in grace, 2027-01-10 12:00"]

    result = run_day(9, more_input: "nonsense")
    expect result.exit_code == 2
    expect deadlines(result) == ["L1: in grace, 2027-01-10 12:00", "L2: in grace, 2027-01-11 12:00"]
    expect deadlines(run_day(10))
      == ["L1: blocked, 2027-01-10 12:00", "L2: in grace, 2027-01-11 12:00"]
  })
}

test "a run can be repeated, but can't be from before the last save" with scenarios {
  with_tool(() => {
    _ = run_day(1)
    first = run_day(7)
    saved = read_file("h")
    message = "can't judge at 2027-01-06T12:00:00.000Z, as the history was saved at 2027-01-07T12:00:00.000Z"
    for options in [saving, "--history h"] {
      expect run_day(6, options) == CommandResult { exit_code: 2, stderr: "standing: {message}\n" }
      expect read_file("h") == saved
    }

    expect first.exit_code == 0 and run_day(7) == first and read_file("h") == saved
  })
}

test "a save with no laptops keeps every record, and is still the last save" with scenarios {
  with_tool(() => {
    _ = run_day(1)
    expect run_command(arguments_for(7, saving)) == CommandResult {}
    expect run_day(6).exit_code == 2
    expect headlines(run_day(8)) == ["L1: in grace", "L2: in grace"]
  })
}

test "a tie is broken with the record, which keeps what the real line began" with scenarios {
  // Without the record, the first line would be the worse.
  lines = [reporting("L1", today, false), reporting("L1", future, true)]
  with_tool(() => {
    _ = run_day(1)
    result = run_on(lines, saving)
    expect headlines(result) == ["L1: unknown"] and result.stderr == set_aside("L1", 1, 2)
    expect deadlines(run_day(8))[0] == "L1: in grace, 2027-01-09 12:00"
  })
}

// Saves a run on these lines, at this hour on this day of January.
fn run_at(day: Int, hour: Int, lines: [Text], options: Str = saving) -> CommandResult {
  at = "2027-01-{day.zero_pad(2)}T{hour}:00:00Z"
  run_command("small - --at {at} {options}", input: lines.join("\n"))
}

// The laptop reports at 11:00 on this day of January.
fn sent_on(day: Int, firewall: Bool, id: Str = "L1") -> Text {
  reporting(id, "2027-01-{day.zero_pad(2)}T11:00:00Z", firewall)
}

fn leftover(firewall: Bool = true) -> Text { reporting("L1", "2051-01-01T00:00:00Z", firewall) }

test "an old export doesn't lift a block" with scenarios {
  skipped = "standing: line 1 was skipped: for L1, the report of 2027-01-06T11:00:00.000Z"
    + " is older than the record's, of 2027-01-07T11:00:00.000Z\n"
  with_tool(() => {
    expect headlines(run_at(7, 12, [sent_on(7, false)])) == ["L1: blocked"]
    for options in ["--history h", "{saving} --laptop L2", saving] {
      result = run_at(7, 13, [sent_on(6, true), sent_on(6, true, "L2")], options)
      expect headlines(result) == ["L2: compliant"]
      expect result.exit_code == 2 and result.stderr == skipped
    }

    for (day, hour, line) in [(7, 14, sent_on(7, false)), (8, 12, never_reported("L1"))] {
      result = run_at(day, hour, [line])
      expect result.exit_code == 0 and headlines(result) == ["L1: blocked"]
    }
  })
}

test "an old report's line counts as one that can't be read" with scenarios {
  with_tool(() => {
    _ = run_at(7, 12, [sent_on(7, false)])
    saved = read_file("h")
    alone = run_at(8, 12, [sent_on(6, true)], "{saving} --laptop L1")
    expect alone.exit_code == 2 and alone.stderr.ends_with("there's no laptop L1\n")
    expect read_file("h") == saved

    result = run_at(8, 12, [sent_on(6, true), sent_on(8, true, "L2"), sent_on(8, false)])
    expect headlines(result) == ["L2: compliant", "L1: blocked"]
    expect result.stderr.lines().size == 1
  })
}

test "an old export uses up no grace, and a line from the future shuts out no report"
    with scenarios {
  with_tool(() => {
    _ = run_at(7, 12, [sent_on(7, true)])
    old_export = run_at(7, 13, [reporting("L1", "2026-11-07T11:00:00Z", false)])
    expect old_export.exit_code == 2 and old_export.stdout == ""
    expect deadlines(run_at(20, 12, [sent_on(20, false)])) == ["L1: in grace, 2027-01-22 12:00"]
    expect headlines(run_at(21, 12, [leftover()])) == ["L1: unknown"]
    result = run_at(22, 12, [sent_on(22, true)])
    expect result.exit_code == 0 and headlines(result) == ["L1: compliant"]
  })
}

// A line of L1's, and the day of its report if it has one.
data Dated { day: Int?, text: Text }

fn some_dated_line(day: Int, edit rng: Rng) -> Dated {
  if rng.below(8) == 0 { return Dated { day: none, text: never_reported("L1") } }
  sent = day - rng.below(4)
  Dated { day: sent, text: sent_on(sent, rng.below(2) == 0) }
}

// Keeps two histories for a week, and leaves the old reports out of the second's files.
fn expect_old_reports_to_change_nothing(edit rng: Rng, name: Str) {
  var latest = 0
  for day in 5..12 {
    var lines = List.filled_by(1 + rng.below(3), _ => some_dated_line(day, edit rng))
    if rng.below(4) == 0 {
      lines.push(Dated { day: day + 2, text: sent_on(day + 2, true) })
    }

    kept: List<Text> =
      lines.map(line => if line.day is some(sent) and sent < latest { "" } else { line.text })
    result = run_at(day, 12, lines.map(line => line.text), "--history all-{name} --save")
    expected = run_at(day, 12, kept, "--history new-{name} --save")
    expect result.stdout == expected.stdout and read_file("all-{name}") == read_file("new-{name}")
    expect result.stderr.count("was skipped") == kept.count(line => line.is_empty())
    expect not expected.stderr.contains("was skipped")
    latest =
      max(latest, lines.filter_map(line => line.day).filter(sent => sent <= day).max() else 0)
  }
}

test "no report that's older than a saved one changes a notice or the history" with scenarios {
  var rng = random.new(2027)
  with_tool(() => {
    for week in 0..40 { expect_old_reports_to_change_nothing(edit rng, "{week}") }
  })
}

test "a leftover line from the future hides neither a slip nor its fix" with scenarios {
  in_grace = """
    L1: unknown
      Next deadline: 2027-01-09 12:00 UTC, for Firewall
      To do:
        1. Now: Send a fresh report that includes Firewall.
        2. Before 2027-01-09 12:00 UTC: Set Firewall to true.
      Checks:
        unknown   Firewall: false (stale)
                  grace began 2027-01-07 12:00 UTC, and is given once in 30 days
                  company needs true, due 2027-01-09 12:00 UTC
    """
  with_tool(() => {
    write_file("small", small_policy.replace(`"all"`, `"company"`))
    _ = run_at(1, 12, [sent_on(1, true)])
    saved = read_file("h")
    expect deadlines(run_at(7, 12, [sent_on(7, false), leftover()], ""))
      == ["L1: blocked, 2026-12-01 00:00"]
    for (day, options) in [(7, "--history h"), (7, saving), (8, saving)] {
      expect run_at(day, 12, [sent_on(day, false), leftover()], options)
        == CommandResult { exit_code: 2, stdout: in_grace + "\n\n", stderr: set_aside("L1", 1, 2) }
      expect (read_file("h") == saved) == (options != saving)
    }

    expect deadlines(run_at(9, 12, [sent_on(9, false), leftover()]))
      == ["L1: blocked, 2027-01-09 12:00"]
    fixed = run_at(10, 12, [sent_on(10, true), leftover()])
    expect fixed.exit_code == 2 and headlines(fixed) == ["L1: unknown"] and deadlines(fixed) == []
    expect fixed.stdout.contains("Firewall: true (misdated)")
  })
}

// Keeps two histories for a fortnight, and puts a good line from the future in the second's files.
fn expect_leftovers_to_hide_nothing(edit rng: Rng, name: Str) {
  for day in 5..19 {
    var lines = List.filled_by(1 + rng.below(3), _ => some_dated_line(day, edit rng).text)
    real = run_at(day, 12, lines, "--history real-{name} --save")
    lines.insert(rng.below(lines.size + 1), leftover())
    mixed = run_at(day, 12, lines, "--history mixed-{name} --save")
    expect mixed.stderr.count("was skipped") == real.stderr.count("was skipped")

    // The leftover can't show that the laptop is good, so at best it's unknown.
    [headline] = headlines(real) else continue
    expect headlines(mixed) == [if headline == "L1: blocked" { headline } else { "L1: unknown" }]
    expect mixed.stdout.lines().filter(line => line.contains(" deadline: "))
      == real.stdout.lines().filter(line => line.contains(" deadline: "))
  }
}

test "a good line from the future changes no block and no deadline" with scenarios {
  var rng = random.new(2027)
  with_tool(() => {
    for name in 0..30 { expect_leftovers_to_hide_nothing(edit rng, "{name}") }
  })
}

// L1 needs no firewall while its lock is at most 5 minutes.
const exception = `
  "exceptions": [{"id": "E1", "laptop": "L1", "check": "firewall", "approved_by": "ann",
    "starts": "2026-12-01T00:00:00Z", "expires": "2027-03-01T00:00:00Z",
    "safeguards": [{"check": "lock", "expected": {"at_most": 5}}]}],
  `

fn add_exception() {
  write_file("small", small_policy.replace(`"baselines"`, exception + `"baselines"`))
}

fn with_lock(line: Str, minutes: Int) -> Text {
  line.replace(`"value": 10`, "\"value\": {minutes}")
}

test "of two real lines that tie, the one whose record leads to the worse standing is taken in"
    with scenarios {
  // Both are compliant, but only the second leaves a bad value, which the leftover doesn't cover.
  (on, covered) = (sent_on(7, true), with_lock(sent_on(7, false), 5))
  lines = each([on, covered, leftover()], [covered, on, leftover()])
  with_tool(() => {
    add_exception()
    expect headlines(run_at(7, 12, lines)) == ["L1: blocked"]
  })
}

test "if either leads to the same standing, the first is taken in" with scenarios {
  (on, covered) = (sent_on(7, true), with_lock(sent_on(7, false), 5))
  (lines, shown) = each(([on, covered], "true (misdated)"), ([covered, on], "false (stale)"))
  with_tool(() => {
    add_exception()
    result = run_at(7, 12, [lines[0], lines[1], with_lock(leftover(), 5)])
    expect headlines(result) == ["L1: unknown"] and result.stdout.contains("Firewall: {shown}")
  })
}

test "with a history, the order of a laptop's lines never changes its standing" with scenarios {
  var rng = random.new(2027)
  with_tool(() => {
    add_exception()
    for name in 0..100 {
      _ = run_at(1, 12, [with_lock(sent_on(1, rng.below(2) == 0), 5)], "--history {name} --save")
      var lines = List.filled_by(2 + rng.below(4), _ => {
        is_on = rng.below(2) == 0
        line = if rng.below(3) == 0 { leftover(is_on) } else { sent_on(7, is_on) }
        with_lock(line, if rng.below(2) == 0 { 5 } else { 10 })
      })

      first = headlines(run_at(7, 12, lines, "--history {name}"))
      lines.reverse()
      expect headlines(run_at(7, 12, lines, "--history {name}")) == first
    }
  })
}

// This is how a history was first saved, so later versions have to read it too.
const saved_history = `
  {"saved_at":"2027-01-08T00:00:00.000Z","records":{"L1":{"laptop":"L1",
  "judged_at":"2027-01-07T13:00:00.000Z","checks":{"firewall":{"value":false,"is_passing":false,
  "grace":{"began":"2027-01-07T12:00:00.000Z","ends":"2027-01-09T12:00:00.000Z"}}}}}}
  `

test "a history from before reports' dates were kept shuts out no report" with scenarios {
  with_tool(() => {
    write_file("h", saved_history)
    result = run_at(8, 12, [sent_on(6, true)])
    expect result.exit_code == 0 and headlines(result) == ["L1: compliant"]
  })
}

test "a damaged history is refused, and left as it was" with scenarios {
  with_tool(() => {
    write_file("h", saved_history)
    expect deadlines(run_day(8))[0] == "L1: in grace, 2027-01-09 12:00"
    for (piece, replacement) in [
      (saved_history, "not json"),
      (saved_history, ""),
      (saved_history, `{}`),
      (`}}}}}}`, `}}}}`),
      (`"laptop":"L1"`, `"laptop":"L2"`),
      (`"grace"`, `"grease"`),
      (`"checks"`, `"reported_at":"2027-01-07T14:00:00Z","checks"`),
      (`"value":false`, `"value":null`),
      ("01-07T13", "01-08T13"),
      ("01-07T12", "01-08T12"),
      ("01-09T12", "01-06T12"),
    ] {
      contents = saved_history.replace(piece, replacement)
      write_file("h", contents)
      result = run_day(8)
      expect result.exit_code == 2 and result.stdout == "" and read_file("h") == contents
      expect result.stderr.starts_with("standing: the history is damaged: ")
    }
  })
}

test "--save needs a history, and only --save creates one" with scenarios {
  with_tool(() => {
    for options in ["--save", "--history h", "{saving} --laptop zed"] {
      result = run_day(7, options)
      expect result.exit_code == 2 and result.stdout == "" and read_file("h") is none
    }
  })
}

test "an invalid policy, lost output or a full disk leaves the history as it was" with scenarios {
  with_tool(() => {
    _ = run_day(1)
    saved = read_file("h")

    write_file("small", small_policy.replace("48", "0"))
    refused = run_day(7)
    expect refused.exit_code == 2 and refused.stdout == "" and read_file("h") == saved

    write_file("small", small_policy)
    write_file("fleet", fleet_on(7))
    process = start_command(arguments_for(7, saving, "fleet"))
    process.close_output()
    expect process.wait_for_exit(1m) == 3 and read_file("h") == saved

    set_disk_fault(:full)
    expect run_day(7, more_input: "nonsense").exit_code == 3 and read_file("h") == saved
  })
}

test "a save that's interrupted happens completely or not at all" with scenarios {
  is_first = each(true, false)
  with_tool(() => {
    if not is_first { _ = run_day(1) }
    check_all_or_nothing(arguments_for(7, saving), input: fleet_on(7))
  })
}

test "two runs at once lose neither's records" with scenarios {
  is_first = each(true, false)
  with_tool(() => {
    if not is_first { _ = run_day(1) }
    check_concurrent(
      arguments_for(7, "{saving} --laptop L1"),
      arguments_for(7, "{saving} --laptop L2"),
      busy: ["changed"],
      first_input: fleet_on(7),
      second_input: fleet_on(7),
    )
  })
}

const updates_policy = `
  {"checks": [{"id": "os", "title": "OS", "kind": "version", "max_age_hours": 72}],
   "updates": [
    {"id": "os-15.2", "check": "os", "version": "15.2",
     "released": "2026-12-28T00:00:00Z", "due": "2027-01-11T00:00:00Z"},
    {"id": "os-15.3", "check": "os", "version": "15.3", "replaces": ["os-15.2"],
     "released": "2027-01-05T00:00:00Z", "due": "2027-01-19T00:00:00Z"}]}
  `

const old_os = `{"os": {"value": "15.1"}}`

// Judges a laptop by the file `updates`, at noon on this day of January, with facts from 11:00.
fn run_updates(day: Int, facts: Str, options: Str = "", id: Str = "L1") -> CommandResult {
  date = "2027-01-{day.zero_pad(2)}"
  line = `{"id": "ID", "groups": [], "report": {"reported_at": "DATET11:00:00Z", "facts": FACTS}}`
  run_command(
    "updates - --at {date}T12:00:00Z {options}",
    input: line.replace("ID", id).replace("DATE", date).replace("FACTS", facts),
  )
}

test "the JSON names only the update that has taken over" with scenarios {
  expected = `
    {"laptop":"L1","judged_at":"2027-01-07T12:00:00.000Z","standing":"in_grace",
    "next_deadline":{"at":"2027-01-19T00:00:00.000Z","check":"os"},
    "report_by":"2027-01-10T11:00:00.000Z","unknown_groups":[],"fixes":[
    {"deadline":"2027-01-19T00:00:00.000Z",
    "action":{"type":"change","check":"os","expected":{"min_version":"15.3"},"risks":[]}}],
    "findings":[{"check":"os","status":"in_grace","reported":"15.1","freshness":"fresh",
    "expected":{"min_version":"15.3"},"required_by":["os-15.3"],"unmet":[
    {"source":"os-15.3","expected":{"min_version":"15.3"},"due":"2027-01-19T00:00:00.000Z"}],
    "deadline":"2027-01-19T00:00:00.000Z","unknown_at":"2027-01-10T11:00:00.000Z",
    "grace_began":null,"exceptions":[]}]}
    `.replace("\n", "")
  with_tool(() => {
    write_file("updates", updates_policy)
    expect run_updates(7, old_os, "--json") == CommandResult { stdout: expected + "\n" }
  })
}

test "a value from the history goes by the update that has taken over" with scenarios {
  with_tool(() => {
    write_file("updates", updates_policy)
    expect deadlines(run_updates(4, old_os, saving)) == ["L1: in grace, 2027-01-11 00:00"]
    result = run_updates(12, `{}`, saving)
    expect deadlines(result) == ["L1: unknown, 2027-01-19 00:00"]
    expect result.stdout.contains(`OS: "15.1" (stale)`) and not result.stdout.contains("15.2")
  })
}

test "a laptop that was saved as blocked stays so when its update is replaced" with scenarios {
  with_tool(() => {
    write_file("updates", updates_policy.replace(`"replaces": ["os-15.2"],`, ""))
    expect headlines(run_updates(12, old_os, saving)) == ["L1: blocked"]
    write_file("updates", updates_policy)
    expect run_updates(13, old_os, saving).stdout.trim_end() == """
      L1: blocked
        Missed deadline: 2027-01-11 00:00 UTC, for OS
        To do:
          1. Overdue: Update OS to 15.3 or later.
        Checks:
          overdue   OS: "15.1"
                    os-15.2 needs 15.2 or later, due 2027-01-11 00:00 UTC
                    os-15.3 needs 15.3 or later, due 2027-01-19 00:00 UTC
      """
    expect deadlines(run_updates(13, old_os, saving, "L2")) == ["L2: in grace, 2027-01-19 00:00"]
    expect deadlines(run_updates(14, `{}`, saving)) == ["L1: blocked, 2027-01-11 00:00"]
    result = run_updates(15, old_os.replace("15.1", "15.2"), saving)
    expect deadlines(result) == ["L1: in grace, 2027-01-19 00:00"]
    expect result.stdout.contains("os-15.3 needs") and not result.stdout.contains("os-15.2")
  })
}

// Later versions have to read this too.
const history_with_miss = `
  {"saved_at":"2027-01-12T12:00:00.000Z","records":{"L1":{"laptop":"L1",
  "judged_at":"2027-01-12T12:00:00.000Z","reported_at":"2027-01-12T11:00:00.000Z",
  "checks":{"os":{"value":"15.1","is_passing":false}},"missed_updates":["os-15.2"]}}}
  `

test "a history is saved with each laptop's latest report and missed updates" with scenarios {
  with_tool(() => {
    write_file("updates", updates_policy.replace(`"replaces": ["os-15.2"],`, ""))
    _ = run_updates(12, old_os, saving)
    expect read_file("h") == history_with_miss.replace("\n", "")
  })
}

test "with replaces empty or left out, each update has its line" with scenarios {
  policy = updates_policy.replace(`"replaces": ["os-15.2"],`, each(`"replaces": [],`, ""))
  with_tool(() => {
    write_file("updates", policy)
    result = run_updates(7, old_os)
    expect deadlines(result) == ["L1: in grace, 2027-01-11 00:00"]
    expect result.stdout.contains("os-15.2 needs") and result.stdout.contains("os-15.3 needs")
  })
}

test "a policy that replaces what it can't is refused, with both ids" with scenarios {
  message = "the policy is invalid: os-15.3: it can't replace os-15.9, which isn't an update"
  with_tool(() => {
    write_file("updates", updates_policy.replace(`["os-15.2"]`, `["os-15.9"]`))
    expect run_updates(7, old_os) == CommandResult { exit_code: 2, stderr: "standing: {message}\n" }
  })
}
