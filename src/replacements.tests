// How an update takes over from the ones that it replaces.
import json
import ./assessments { Assessment, assess }
import ./definitions { Baseline, Definition, Exception, Rule, Update }
import ./findings { Standing }
import ./helpers {
  Caller, december, exception_for, january, noon, os, os_at, os_update, reporting_at,
}
import ./laptops { Name }
import ./notices { notice }
import ./policies { Policy }

fn replacing(older: Name, version: Str, released: Int, due: Int) -> Update {
  Update { ..os_update(version, released, due), replaces: [older] }
}

// This has os-15.2, which is released on December 28 and due on January 11, and these updates.
fn followed_by(newer: [Update]) -> Definition {
  var updates: List<Update> = [Update { ..os_update("15.2", 1, 11), released: december(28) }]
  updates.extend(newer)
  Definition { checks: [os()], updates }
}

fn in_time() -> Definition { followed_by([replacing("os-15.2", "15.3", 5, 19)]) }

fn too_late() -> Definition { followed_by([replacing("os-15.2", "15.3", 13, 27)]) }

// Judges L1 with no record, by a report from an hour before.
fn assessed(definition: Definition, version: Str, now: Moment) -> Assessment {
  assess(Policy(definition), reporting_at(now - 1h, os_at(version)), now)
}

// The standing, the next deadline, and the sources in `unmet`.
data Outcome { standing: Standing, deadline: Moment?, unmet: List<Name> }

fn outcome(assessment: Assessment) -> Outcome {
  Outcome {
    standing: assessment.standing,
    deadline: assessment.next_deadline?.at,
    unmet: assessment.findings[0].unmet.map(unmet => unmet.source),
  }
}

fn judged(definition: Definition, version: Str, now: Moment) -> Outcome {
  outcome(assessed(definition, version, now))
}

fn in_grace(until: Int, unmet: List<Name>) -> Outcome {
  Outcome { standing: :in_grace, deadline: january(until), unmet }
}

fn blocked(since: Moment, unmet: List<Name>) -> Outcome {
  Outcome { standing: :blocked, deadline: since, unmet }
}

test "once it's released, a laptop goes by the newer update's version and date" {
  assessment = assessed(in_time(), "15.1", noon(7))
  expect notice(Policy(in_time()), assessment).trim_end() == """
    L1: in grace
      Next deadline: 2027-01-19 00:00 UTC, for OS
      Next report needed before 2027-01-10 11:00 UTC
      To do:
        1. Before 2027-01-19 00:00 UTC: Update OS to 15.3 or later.
      Checks:
        in grace  OS: "15.1"
                  os-15.3 needs 15.3 or later, due 2027-01-19 00:00 UTC
    """
  expect assessment.findings[0].required_by == ["os-15.3"]
  expect judged(in_time(), each("15.1", "15.2"), noon(7)) == in_grace(19, ["os-15.3"])
  expect judged(in_time(), "15.3", noon(7)).standing == :compliant
}

test "until the moment of its release, a replacement changes nothing" {
  assessment = assessed(in_time(), "15.1", noon(4))
  expect outcome(assessment) == in_grace(11, ["os-15.2"])
  expect notice(Policy(in_time()), assessment).contains("Update OS to 15.2 or later.")
  expect not json.encode(assessment).contains("15.3")
  expect judged(in_time(), "15.2", noon(4)).standing == :compliant
  expect assessed(in_time(), "15.1", january(5) - 1us)
    == assessed(followed_by([]), "15.1", january(5) - 1us)
  expect judged(in_time(), "15.1", january(5)) == in_grace(19, ["os-15.3"])
}

test "only the newer update's date blocks a laptop" {
  expect judged(in_time(), "15.1", noon(12)) == in_grace(19, ["os-15.3"])
  expect judged(in_time(), "15.1", january(19)) == blocked(january(19), ["os-15.3"])
}

test "the newer update's date counts even if it's the earlier one" {
  urgent = followed_by([replacing("os-15.2", "15.3", 5, 6)])
  expect judged(urgent, "15.1", noon(12)) == blocked(january(6), ["os-15.3"])
}

test "an update stays replaced when its replacement is replaced" {
  var chain = in_time()
  chain.updates.push(replacing("os-15.3", "15.4", 15, 29))
  expect judged(chain, "15.1", noon(20)) == in_grace(29, ["os-15.4"])
  expect assessed(chain, "15.1", noon(20)).findings[0].required_by == ["os-15.4"]
}

test "of two that replace the same update, the first to be released takes over" {
  (first, second) = (replacing("os-15.2", "15.3", 5, 19), replacing("os-15.2", "15.4", 15, 29))
  both = followed_by(each([first, second], [second, first]))
  expect judged(both, "15.1", noon(12)) == in_grace(19, ["os-15.3"])
  expect judged(both, "15.1", noon(16)) == in_grace(19, ["os-15.3", "os-15.4"])
}

test "a baseline isn't replaced" {
  floor = Rule { check: "os", expected: :min_version(os_update("15.0", 1, 1).version) }
  company = Baseline { id: "company", due: december(1), rules: [floor] }
  expect judged(Definition { ..in_time(), baselines: [company] }, "14.7", noon(7))
    == blocked(december(1), ["company", "os-15.3"])
}

test "an update that names none replaces none" {
  expect judged(followed_by([os_update("15.3", 5, 19)]), "15.1", noon(7))
    == in_grace(11, ["os-15.2", "os-15.3"])
}

// L1 reports 15.1 on one day, and is judged with that record on a later one.
fn remembered(take definition: Definition, first: Int, later: Int, values: Str) -> Assessment {
  var caller = Caller { definition }
  _ = caller.run(first, os_at("15.1"))
  caller.run(later, values)
}

test "a kept value goes by the newer update too" {
  expect outcome(remembered(in_time(), 4, 12, `{}`))
    == Outcome { standing: :unknown, deadline: january(19), unmet: ["os-15.3"] }
}

test "a replacement doesn't restart a deadline that was already missed" {
  missed = blocked(january(11), ["os-15.2", "os-15.3"])
  expect judged(too_late(), "15.1", noon(12)) == blocked(january(11), ["os-15.2"])
  expect judged(too_late(), "15.1", each(january(13), noon(14), noon(28))) == missed
  expect assessed(too_late(), "15.1", noon(14)).findings[0].required_by == ["os-15.2", "os-15.3"]
  expect outcome(remembered(too_late(), 12, 14, `{}`)) == missed
  expect outcome(remembered(too_late(), 12, 14, os_at("15.1"))) == missed
}

test "nor does a later one, which replaces that replacement in time" {
  var chain = too_late()
  chain.updates.push(replacing("os-15.3", "15.4", 15, 29))
  expect judged(chain, "15.1", noon(16)) == blocked(january(11), ["os-15.2", "os-15.4"])
}

test "a late replacement still takes over for a laptop that isn't known to have missed the date" {
  expect judged(too_late(), "15.2", noon(14)) == in_grace(27, ["os-15.3"])
  expect assessed(too_late(), "15.2", noon(12)).findings[0].required_by == ["os-15.2"]
  expect assessed(too_late(), each("15.2", "15.3", "?"), noon(14)).findings[0].required_by
    == ["os-15.3"]
}

test "a release at the very moment of the deadline is in time" {
  var tied = followed_by([replacing("os-15.2", "15.3", 11, 25)])
  expect judged(tied, "15.1", january(11) - 1us) == in_grace(11, ["os-15.2"])
  expect judged(tied, "15.1", january(11)) == in_grace(25, ["os-15.3"])
  tied.updates[1].released += 1us
  expect judged(tied, "15.1", noon(11)) == blocked(january(11), ["os-15.2", "os-15.3"])
}

// Lets L1 off the OS from December 1 to this day of January.
fn os_exception(expires: Int) -> Exception {
  exception_for("os", "EX-1", december(1), january(expires), [])
}

test "when an exception ends, a laptop has the date that it would have had without one" {
  exceptions: List<Exception> = [os_exception(15)]
  expect judged(Definition { ..in_time(), exceptions }, "15.1", noon(14))
    == Outcome { standing: :compliant, deadline: january(19), unmet: ["os-15.3"] }
  late = Definition { ..too_late(), exceptions }
  expect judged(late, "15.1", noon(14))
    == Outcome { standing: :compliant, deadline: january(15), unmet: ["os-15.2", "os-15.3"] }
  expect judged(late, "15.1", noon(15)) == blocked(january(11), ["os-15.2", "os-15.3"])
}

fn still_blocked() -> Outcome { blocked(january(11), ["os-15.2", "os-15.3"]) }

test "a replacement that's added after a saved miss doesn't restart the deadline" {
  var caller = Caller {
    definition: followed_by(each<List<Update>>([], [os_update("15.3", 5, 19)])),
  }

  expect caller.run(12, os_at("15.1")).standing == :blocked
  caller.definition = followed_by([replacing("os-15.2", "15.3", each(5, 11), 19)])
  expect outcome(caller.run(13, os_at("15.1"))) == still_blocked()
  expect outcome(caller.run(14, `{}`)) == still_blocked()
  expect outcome(caller.run(15, os_at("15.2"))) == in_grace(19, ["os-15.3"])
  expect outcome(caller.run(16, os_at("15.1"))) == still_blocked()
}

test "a replacement that was there in time still takes over from a saved run" {
  var caller = Caller { definition: in_time() }
  expect outcome(caller.run(4, os_at("15.1"))) == in_grace(11, ["os-15.2"])
  for day in 12..=13 {
    expect outcome(caller.run(day, os_at("15.1"))) == in_grace(19, ["os-15.3"])
  }
}

test "a miss under an exception counts when the exception ends" {
  var caller = Caller {
    definition: Definition { ..followed_by([]), exceptions: [os_exception(14)] },
  }

  expect caller.run(12, os_at("15.1")).standing == :compliant
  caller.definition.updates = in_time().updates
  expect caller.run(13, os_at("15.1")).standing == :compliant
  expect outcome(caller.run(14, os_at("15.1"))) == still_blocked()
}

test "a missed update asks nothing while it's out of the policy" {
  var caller = Caller { definition: followed_by([]) }
  expect caller.run(12, os_at("15.1")).standing == :blocked
  caller.definition.updates = [os_update("15.3", 5, 19)]
  expect outcome(caller.run(13, os_at("15.1"))) == in_grace(19, ["os-15.3"])
  caller.definition = in_time()
  expect outcome(caller.run(14, os_at("15.1"))) == still_blocked()
}

test "a record from before misses were kept has seen none" {
  stored = `
    {"laptop": "L1", "judged_at": "2027-01-12T12:00:00Z",
     "checks": {"os": {"value": "15.1", "is_passing": false}}}
    `
  var caller = Caller { definition: in_time(), stored }
  expect outcome(caller.run(13, os_at("15.1"))) == in_grace(19, ["os-15.3"])
}
