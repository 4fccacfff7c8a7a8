// Reading the input and printing the standings. These tests, like the others in this folder, run
// the real main on a simulated machine.
import standing { Definition, assess }
import tasks
import server/scenarios { CommandResult, run_command, start_command, write_file }
import ../helpers { noon }
import ./runs { headlines, write_policy }

const policy_file: [u8] = embed "../../example/policy.json"
const laptops_file: [u8] = embed "../../example/laptops.jsonl"

const at_noon = "--at 2027-01-07T12:00:00Z"

// Plays the scene on a machine that has the example's policy and laptops.
pub fn with_example(scene: fn()) {
  files = [("policy", policy_file), ("laptops", laptops_file)]
  scenarios.run(main, autostart: false, files: files, scene)
}

// The same, with this policy in place of the example's.
pub fn with_policy(definition: Definition, scene: fn()) {
  with_example(() => {
    write_policy(definition)
    scene()
  })
}

test "each laptop of the example gets its standing, in order" with scenarios {
  with_example(() => {
    result = run_command("policy laptops {at_noon}")
    expect result.exit_code == 0 and result.stderr == ""
    expect headlines(result) == [
      "ann-mac: in grace",
      "bo-mac: blocked",
      "cy-lab: compliant",
      "di-lab: blocked",
      "ed-mac: unknown",
    ]
  })
}

test "one laptop, as JSON" with scenarios {
  expected = `
    {"laptop":"di-lab","judged_at":"2027-01-07T12:00:00.000Z","standing":"blocked",
    "next_deadline":{"at":"2026-06-01T00:00:00.000Z","check":"firewall"},
    "report_by":null,"unknown_groups":[],"fixes":[
    {"deadline":"2026-06-01T00:00:00.000Z","action":{"type":"restore_safeguard",
    "safeguard":{"check":"vpn","expected":{"one_of":["always_on"]}},
    "exception":"EX-8","covers":"firewall"}},
    {"deadline":"2026-06-01T00:00:00.000Z",
    "action":{"type":"change","check":"firewall","expected":{"equals":true},"risks":[]}}],
    "findings":[
    {"check":"encryption","status":"passed","reported":true,"freshness":"fresh",
    "expected":{"equals":true},"required_by":["company"],"unmet":[],"deadline":null,
    "unknown_at":"2027-01-14T08:00:00.000Z","grace_began":null,"exceptions":[]},
    {"check":"firewall","status":"overdue","reported":false,"freshness":"fresh",
    "expected":{"equals":true},"required_by":["company"],
    "unmet":[{"source":"company","expected":{"equals":true},"due":"2026-06-01T00:00:00.000Z"}],
    "deadline":"2026-06-01T00:00:00.000Z","unknown_at":null,"grace_began":null,
    "exceptions":[{"id":"EX-8","state":"lapsed","expires":"2027-03-01T00:00:00.000Z",
    "failed_safeguards":[{"check":"vpn","expected":{"one_of":["always_on"]}}],
    "unconfirmed_safeguards":[]}]},
    {"check":"lock_minutes","status":"passed","reported":10,"freshness":"fresh",
    "expected":{"between":[1,15]},"required_by":["company"],"unmet":[],"deadline":null,
    "unknown_at":"2027-01-10T08:00:00.000Z","grace_began":null,"exceptions":[]}]}
    `.replace("\n", "")
  with_example(() => {
    expect run_command("policy laptops {at_noon} --json --laptop di-lab")
      == CommandResult { stdout: expected + "\n" }
  })
}

test "without --at, it judges by the clock" with scenarios {
  with_example(() => {
    before = Clock.now()
    output = json.parse(run_command("policy laptops --json --laptop bo-mac").stdout)
    expect before <= output.at("judged_at").decode<Moment>() <= Clock.now()
  })
}

test "a bad or repeated line is reported, and the other laptops are still judged" with scenarios {
  input = `
    {"id": "a", "groups": []}
    {"id": 1}

    {"id": "a", "groups": ["mac"]}
    {"id": "b", "groups": []}
    `
  with_example(() => {
    result = run_command("policy - {at_noon}", input: input)
    expect result.exit_code == 2 and headlines(result) == ["a: unknown", "b: unknown"]
    expect result.stderr.lines() == [
      `standing: line 2 was skipped: "id": must be a string`,
      "standing: line 4 was set aside for line 1: both are a",
    ]
  })
}

test "a missing file, a missing laptop or an invalid policy prints no standing" with scenarios {
  (arguments, message) = each(
    ("x laptops", `"x": no such file or folder`),
    ("policy x", `"x": no such file or folder`),
    ("policy laptops --laptop zed", "there's no laptop zed"),
    ("empty laptops", `the policy is invalid: "checks": is needed`),
  )
  with_example(() => {
    write_file("empty", `{}`)
    expect run_command(arguments) == CommandResult { exit_code: 2, stderr: "standing: {message}\n" }
  })
}

test "output that's lost is reported" with scenarios {
  with_example(() => {
    process = start_command("policy laptops")
    process.close_output()
    expect process.wait_for_exit(1m) == 3
  })
}

// Changes one byte, or cuts the input off there.
fn damaged(input: [u8], position: u16, new_byte: u8?) -> List<u8> {
  var bytes = copy input
  index = Int(position) % bytes.size
  if new_byte is some(byte) { bytes[index] = byte } else { bytes.truncate(index) }
  bytes
}

// Input may be refused, but once it's accepted, it has to be judged and printed.
fn judge_if_valid(policy_source: [u8], laptops_source: [u8]) {
  policy = Policy.from_json(policy_source) catch _ { return }
  for line in laptops_source.split('\n') {
    laptop = json.decode_strict<Laptop>(line) catch _ { continue }
    assessment = assess(policy, laptop, noon(7))
    expect not notice(policy, assessment).is_empty() and not json.encode(assessment).is_empty()
  }
}

test "damaged input causes no panic and no hang" (position: u16, new_byte: u8?) {
  tasks.isolated(limits: tasks.Limits { cpu: :total(5s), memory: 1 << 28 }, () => {
    judge_if_valid(damaged(policy_file, position, new_byte), laptops_file)
    judge_if_valid(policy_file, damaged(laptops_file, position, new_byte))
  })
}
