// Updates, as the command shows and saves them.
import json
import standing { Definition, Name, Rule, Update }
import server/scenarios { CommandResult, read_file, write_file }
import ../helpers { december, exception_for, january, march, morning, noon, os, os_update }
import ./main { with_example, with_policy }
import ./runs { deadlines, headlines, line_at, run_at, saving, write_policy }

// The one update, os-15.2, is due on January 11.
fn first_update() -> Definition {
  Definition {
    checks: [os()],
    updates: [Update { ..os_update("15.2", 1, 11), released: december(28) }],
  }
}

// On January 5 it's followed by os-15.3, which replaces these.
fn updates(take replaces: List<Name>) -> Definition {
  var definition = first_update()
  definition.updates.push(Update { ..os_update("15.3", 5, 19), replaces })
  definition
}

test "the JSON names only the update that has taken over" with scenarios {
  expected = `
    {"laptop":"L1","judged_at":"2027-01-07T12:00:00.000Z","standing":"in_grace",
    "next_deadline":{"at":"2027-01-19T00:00:00.000Z","check":"os"},
    "report_by":"2027-01-10T11:00:00.000Z","unknown_groups":[],"fixes":[
    {"deadline":"2027-01-19T00:00:00.000Z",
    "action":{"type":"change","check":"os","expected":{"min_version":"15.3"},"risks":[]}}],
    "findings":[{"check":"os","status":"in_grace","reported":"15.1","freshness":"fresh",
    "expected":{"min_version":"15.3"},"required_by":["os-15.3"],"unmet":[
    {"source":"os-15.3","expected":{"min_version":"15.3"},"due":"2027-01-19T00:00:00.000Z"}],
    "deadline":"2027-01-19T00:00:00.000Z","unknown_at":"2027-01-10T11:00:00.000Z",
    "grace_began":null,"exceptions":[]}]}
    `.replace("\n", "")
  with_policy(updates(["os-15.2"]), () => {
    expect run_at(noon(7), [line_at(morning(7), os: "15.1")], "--json")
      == CommandResult { stdout: expected + "\n" }
  })
}

test "a value from the history goes by the update that has taken over" with scenarios {
  with_policy(updates(["os-15.2"]), () => {
    expect deadlines(run_at(noon(4), [line_at(morning(4), os: "15.1")], saving))
      == ["L1: in grace, 2027-01-11 00:00"]
    result = run_at(noon(12), [line_at(morning(12))], saving)
    expect deadlines(result) == ["L1: unknown, 2027-01-19 00:00"]
    expect result.stdout.contains(`OS: "15.1" (stale)`) and not result.stdout.contains("15.2")
  })
}

test "a laptop that was saved as blocked stays so when its update is replaced" with scenarios {
  with_policy(updates([]), () => {
    expect headlines(run_at(noon(12), [line_at(morning(12), os: "15.1")], saving))
      == ["L1: blocked"]
    write_policy(updates(["os-15.2"]))
    expect run_at(noon(13), [line_at(morning(13), os: "15.1")], saving).stdout.trim_end() == """
      L1: blocked
        Missed deadline: 2027-01-11 00:00 UTC, for OS
        To do:
          1. Overdue: Update OS to 15.3 or later.
        Checks:
          overdue   OS: "15.1"
                    os-15.2 needs 15.2 or later, due 2027-01-11 00:00 UTC
                    os-15.3 needs 15.3 or later, due 2027-01-19 00:00 UTC
      """
    expect deadlines(run_at(noon(13), [line_at(morning(13), os: "15.1", id: "L2")], saving))
      == ["L2: in grace, 2027-01-19 00:00"]
    expect deadlines(run_at(noon(14), [line_at(morning(14))], saving))
      == ["L1: blocked, 2027-01-11 00:00"]
    result = run_at(noon(15), [line_at(morning(15), os: "15.2")], saving)
    expect deadlines(result) == ["L1: in grace, 2027-01-19 00:00"]
    expect result.stdout.contains("os-15.3 needs") and not result.stdout.contains("os-15.2")
  })
}

// Later versions have to read this too.
const history_with_miss = `
  {"saved_at":"2027-01-12T12:00:00.000Z","records":{"L1":{"laptop":"L1",
  "judged_at":"2027-01-12T12:00:00.000Z","reported_at":"2027-01-12T11:00:00.000Z",
  "checks":{"os":{"value":"15.1","is_passing":false}},"missed_updates":["os-15.2"]}}}
  `

test "a history is saved with each laptop's latest report and missed updates" with scenarios {
  with_policy(updates([]), () => {
    _ = run_at(noon(12), [line_at(morning(12), os: "15.1")], saving)
    expect read_file("h") == history_with_miss.replace("\n", "")
  })
}

// This is `updates([])` as IT would write it, with no `replaces` at all.
const without_replaces = `
  {"checks": [{"id": "os", "title": "OS", "kind": "version", "max_age_hours": 72}],
   "updates": [
    {"id": "os-15.2", "check": "os", "version": "15.2",
     "released": "2026-12-28T00:00:00Z", "due": "2027-01-11T00:00:00Z"},
    {"id": "os-15.3", "check": "os", "version": "15.3",
     "released": "2027-01-05T00:00:00Z", "due": "2027-01-19T00:00:00Z"}]}
  `

test "with replaces empty or left out, each update has its line" with scenarios {
  with_empty_list = json.encode(updates([]))
  expect with_empty_list.contains(`"replaces":[]`)
  policy = each<Text>(with_empty_list, without_replaces)
  with_example(() => {
    write_file("policy", policy)
    result = run_at(noon(7), [line_at(morning(7), os: "15.1")])
    expect deadlines(result) == ["L1: in grace, 2027-01-11 00:00"]
    expect result.stdout.contains("os-15.2 needs") and result.stdout.contains("os-15.3 needs")
  })
}

test "a policy that replaces what it can't is refused, with both ids" with scenarios {
  message = "the policy is invalid: os-15.3: it can't replace os-15.9, which isn't an update"
  with_policy(updates(["os-15.9"]), () => {
    expect run_at(noon(7), [line_at(morning(7), os: "15.1")])
      == CommandResult { exit_code: 2, stderr: "standing: {message}\n" }
  })
}

test "a missed update that's given a later date still counts for the laptop that missed it"
    with scenarios {
  with_policy(first_update(), () => {
    expect headlines(run_at(noon(12), [line_at(morning(12), os: "15.1")], saving))
      == ["L1: blocked"]
    var definition = updates(["os-15.2"])
    definition.updates[0].due = january(15)
    write_policy(definition)
    for (day, first) in [
      (13, "L1: in grace, 2027-01-15 00:00"),
      (15, "L1: blocked, 2027-01-15 00:00"),
    ] {
      lines = ["L1", "L2"].map(id => line_at(morning(day), os: "15.1", id: id))
      result = run_at(noon(day), lines, saving)
      expect deadlines(result) == [first, "L2: in grace, 2027-01-19 00:00"]
      (missed, other) = result.stdout.cut_text("L2: ")
      expect missed.contains("os-15.2 needs") and missed.contains("os-15.3 needs")
      expect other is some(text) and text.contains("os-15.3 needs") and not text.contains("os-15.2")
    }
  })
}

test "an exception covers an emergency update, but only down to its own floor" with scenarios {
  var definition = first_update()
  definition.updates.push(os_update("15.3", 12, 12))
  floor = Rule { check: "os", expected: :min_version(os_update("15.0", 1, 1).version) }
  definition.exceptions = [exception_for("os", "E1", december(1), march(1), [floor])]
  with_policy(definition, () => {
    expect deadlines(run_at(noon(13), [line_at(morning(13), os: "15.1")]))
      == ["L1: compliant, 2027-03-01 00:00"]
    expect run_at(noon(13), [line_at(morning(13), os: "14.7")]).stdout.trim_end() == """
      L1: blocked
        Missed deadline: 2027-01-11 00:00 UTC, for OS
        To do:
          1. Overdue: Update OS to 15.0 or later, so that E1 can cover OS.
          2. Overdue: Update OS to 15.3 or later.
             Or do step 1 instead, to be covered by E1.
        Checks:
          overdue   OS: "14.7"
                    os-15.2 needs 15.2 or later, due 2027-01-11 00:00 UTC
                    os-15.3 needs 15.3 or later, due 2027-01-12 00:00 UTC
                    exception E1 has lapsed: it needs OS to be 15.0 or later
      """
  })
}

test "a version with a suffix is unreadable, so it neither blocks nor lifts a block"
    with scenarios {
  with_policy(first_update(), () => {
    first = run_at(noon(12), [line_at(morning(12), os: "15.2 (a)")], saving)
    expect headlines(first) == ["L1: unknown"] and deadlines(first) == []
    expect first.stdout.contains(`OS: "15.2 (a)" (unreadable)`)
    expect headlines(run_at(noon(13), [line_at(morning(13), os: "15.1")], saving))
      == ["L1: blocked"]
    expect run_at(noon(14), [line_at(morning(14), os: "15.2 (a)")], saving).stdout.trim_end() == """
      L1: blocked
        Missed deadline: 2027-01-11 00:00 UTC, for OS
        To do:
          1. Overdue: Update OS to 15.2 or later.
          2. Now: Send a fresh report that includes OS.
        Checks:
          overdue   OS: "15.1" (stale)
                    os-15.2 needs 15.2 or later, due 2027-01-11 00:00 UTC
      """
  })
}
