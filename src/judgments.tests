import json
import ./definitions { Baseline, Check, Definition, Exception, Rule, Update }
import ./helpers { january, os_update, reporting }
import ./notices { notice }

// Days count from the start of 2027, so day 36 is February 5.
fn noon(day: Int) -> Moment { january(1) + 24h * (day - 1) + 12h }

fn december(day: Int) -> Moment { january(day) - 24h * 31 }

fn needs_true(check: Name) -> Rule { Rule { check, expected: :equals(true) } }

// Since December 1, every laptop needs a firewall.
fn company() -> Definition {
  Definition {
    checks: [
      Check { id: "firewall", title: "Firewall", kind: :flag, max_age_hours: 72 },
      Check { id: "vpn", title: "VPN", kind: :flag, max_age_hours: 72 },
      Check { id: "os", title: "OS", kind: :version, max_age_hours: 72 },
    ],
    baselines: [Baseline { id: "company", due: december(1), rules: [needs_true("firewall")] }],
  }
}

// Every laptop needs a VPN too, and L1 needs no firewall while it has one.
fn company_with_exception() -> Definition {
  var definition = company()
  definition.baselines[0].rules.push(needs_true("vpn"))
  definition.exceptions.push(Exception {
    id: "E1",
    laptop: "L1",
    check: "firewall",
    approved_by: "ann",
    starts: december(1),
    expires: january(1) + 24h * 59,  // This is March 1.
    safeguards: [needs_true("vpn")],
  })

  definition
}

const on = `{"firewall": true}`
const off = `{"firewall": false}`

// L1, with a report from 11:00 on this day.
fn sent(day: Int, values: Str) -> Laptop {
  var laptop = reporting(1, values)
  if edit laptop.report is some(report) { report.reported_at = noon(day) - 1h }
  laptop
}

// A program that stores L1's record as JSON between calls.
data Caller { definition: Definition, stored: Text? = none }

fn Caller.judge(edit self, day: Int, laptop: Laptop) -> Assessment {
  record = @stored.map(text => Record.from_json(text))
  judgment = assess_with_record(Policy(@definition), laptop, noon(day), record)
  @stored = json.encode(judgment.record)
  judgment.assessment
}

fn Caller.run(edit self, day: Int, values: Str) -> Assessment { @judge(day, sent(day, values)) }

fn summary(assessment: Assessment) -> (Str, Moment?) {
  (assessment.standing.label, assessment.next_deadline?.at)
}

test "a block stays until there's a fresh value" {
  var caller = Caller { definition: company() }
  expect summary(caller.run(7, off)) == ("blocked", december(1))
  laptop = each(
    sent(9, `{}`),
    sent(9, `{"firewall": "yes"}`),
    Laptop { id: "L1", groups: [] },
    sent(20, on),
    sent(1, on),
  )
  for day in 9..=10 {
    assessment = caller.judge(day, laptop)
    expect summary(assessment) == ("blocked", december(1))
    expect notice(Policy(company()), assessment).contains("overdue   Firewall: false (stale)")
  }

  expect summary(caller.run(11, on)) == ("compliant", none)
  expect caller.run(12, `{}`).findings[0] is Finding { status: :unknown, reported: none, .. }
}

test "the report's own stale value is judged if what it breaks is due at least as early" {
  updates: List<Update> = [os_update("14", 1, 2), os_update("15", 1, 5), os_update("16", 1, 25)]
  var caller = Caller { definition: Definition { ..company(), baselines: [], updates } }
  _ = caller.run(7, `{"os": "14.5"}`)
  (own, judged) = each(("13", "13"), ("14.9", "14.9"), ("15", "14.5"), ("16", "14.5"))
  laptop = sent(1, `{"os": "OWN"}`.replace("OWN", own))
  expect caller.judge(8, laptop).findings[0].reported?.as_text() == judged
  expect caller.run(9, `{}`).findings[0].reported?.as_text() == judged
}

test "a kept value doesn't stand in for a safeguard" {
  var caller = Caller { definition: company_with_exception() }
  expect caller.run(1, `{"firewall": false, "vpn": true}`).standing == :compliant
  assessment = caller.run(7, off)
  expect summary(assessment) == ("blocked", december(1))
  expect assessment.findings[0].exceptions[0].state == :lapsed
  expect assessment.findings[1] is Finding { status: :unknown, reported: none, .. }
}

test "what's kept stays while its check doesn't apply, or can't read it" {
  var caller = Caller { definition: company() }
  _ = caller.run(7, off)
  caller.definition.baselines = []
  expect caller.run(8, on).findings == []
  caller.definition = company()
  caller.definition.checks[0].kind = :number
  caller.definition.baselines[0].rules[0].expected = :at_least(1)
  expect summary(caller.run(9, `{}`)) == ("unknown", none)
  caller.definition = company()
  expect summary(caller.run(10, `{}`)) == ("blocked", december(1))
}

test "a record from a later time, or of another laptop, is refused" {
  var caller = Caller { definition: company() }
  first = caller.run(7, off)
  expect caller.run(6, off) fails :later_time(noon(7))
  expect caller.judge(8, Laptop { ..sent(8, on), id: "L2" }) fails :other_laptop("L1")
  expect caller.run(7, off) == first
}
