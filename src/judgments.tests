import json
import ./definitions { Baseline, Check, Definition, Update }
import ./findings { Finding }
import ./helpers {
  Caller, december, exception_for, firewall_on, january, march, morning, noon, os_at, os_update,
  reporting_at, sent, vpn_on,
}
import ./notices { notice }

// Since December 1, every laptop needs a firewall.
fn company() -> Definition {
  Definition {
    checks: [
      Check { id: "firewall", title: "Firewall", kind: :flag, max_age_hours: 72, grace_hours: 48 },
      Check { id: "vpn", title: "VPN", kind: :flag, max_age_hours: 72, grace_hours: 48 },
      Check { id: "os", title: "OS", kind: :version, max_age_hours: 72, grace_hours: 48 },
    ],
    baselines: [Baseline { id: "company", due: december(1), rules: [firewall_on()] }],
  }
}

// Every laptop needs a VPN too, and L1 needs no firewall while it has one.
fn company_with_exception() -> Definition {
  var definition = company()
  definition.baselines[0].rules.push(vpn_on())
  definition.exceptions.push(exception_for("firewall", "E1", december(1), march(1), [vpn_on()]))
  definition
}

const on = `{"firewall": true}`
const off = `{"firewall": false}`

// L1, with a report from January 7 whose values were observed on January 1.
fn sent_stale(values: Str) -> Laptop {
  var laptop = sent(7, values)
  if edit laptop.report is some(report) {
    for _, edit fact in report.facts { fact.observed_at = noon(1) }
  }

  laptop
}

// L1 passed on January 1.
fn after_passing(take definition: Definition = company()) -> Caller {
  var caller = Caller { definition }
  expect caller.run(1, `{"firewall": true, "vpn": true, "os": "15.2"}`).standing == :compliant
  caller
}

// L1 passed on January 1, and its firewall went off on January 7.
fn after_slipping() -> Caller {
  var caller = after_passing()
  expect summary(caller.run(7, off)) == ("in grace", noon(9))
  caller
}

fn summary(assessment: Assessment) -> (Str, Moment?) {
  (assessment.standing.label, assessment.next_deadline?.at)
}

test "a block stays until there's a fresh value" {
  had_passed = each(false, true)
  var caller = if had_passed { after_passing() } else { Caller { definition: company() } }
  due = if had_passed { noon(9) } else { december(1) }
  expect summary(caller.run(7, off)) == (if had_passed { "in grace" } else { "blocked" }, due)
  laptop = each(
    sent(9, `{}`),
    sent(9, `{"firewall": "yes"}`),
    Laptop { id: "L1", groups: [] },
    sent(20, on),
    sent_stale(on),
  )
  for day in 9..=10 {
    assessment = caller.judge(day, laptop)
    expect summary(assessment) == ("blocked", due)
    expect notice(Policy(company()), assessment).contains("overdue   Firewall: false (stale)")
  }

  expect summary(caller.run(11, on)) == ("compliant", none)
  expect caller.run(12, `{}`).findings[0] is Finding { status: :unknown, reported: none, .. }
}

test "the report's own stale value is judged if what it breaks is due at least as early" {
  updates: List<Update> = [os_update("14", 1, 2), os_update("15", 1, 5), os_update("16", 1, 25)]
  var caller = Caller { definition: Definition { ..company(), baselines: [], updates } }
  _ = caller.run(7, `{"os": "14.5"}`)
  (own, judged) = each(("13", "13"), ("14.9", "14.9"), ("15", "14.5"), ("16", "14.5"))
  laptop = sent_stale(os_at(own))
  expect caller.judge(8, laptop).findings[0].reported?.as_text() == judged
  expect caller.run(9, `{}`).findings[0].reported?.as_text() == judged
}

test "a kept value doesn't stand in for a safeguard" {
  var caller = Caller { definition: company_with_exception() }
  expect caller.run(1, `{"firewall": false, "vpn": true}`).standing == :compliant
  assessment = caller.run(7, off)
  expect summary(assessment) == ("blocked", december(1))
  expect assessment.findings[0].exceptions[0].state == :lapsed
  expect assessment.findings[1] is Finding { status: :unknown, reported: none, .. }
}

test "what's kept stays while its check doesn't apply, or can't read it" {
  var caller = Caller { definition: company() }
  _ = caller.run(7, off)
  caller.definition.baselines = []
  expect caller.run(8, on).findings == []
  caller.definition = company()
  caller.definition.checks[0].kind = :number
  caller.definition.baselines[0].rules[0].expected = :at_least(1)
  expect summary(caller.run(9, `{}`)) == ("unknown", none)
  caller.definition = company()
  expect summary(caller.run(10, `{}`)) == ("blocked", december(1))
}

test "a record from a later time, or of another laptop, is refused" {
  var caller = Caller { definition: company() }
  first = caller.run(7, off)
  expect caller.run(6, off) fails :later_time(noon(7))
  expect caller.judge(8, Laptop { ..sent(8, on), id: "L2" }) fails :other_laptop("L1")
  expect caller.run(7, off) == first
}

test "a report that's older than the record's latest is refused" {
  var caller = Caller { definition: company() }
  expect caller.run(7, off).standing == :blocked
  expect caller.judge(7, sent(6, on)) fails :later_report(morning(7), morning(6))
  expect caller.judge(8, Laptop { id: "L1", groups: [] }).standing == :blocked

  // The record's time of judging has moved on, but its latest report hasn't.
  expect caller.judge(9, reporting_at(morning(7) - 1us, on)) fails :later_report(_, _)
  expect caller.judge(9, sent(7, on)).standing == :compliant
}

test "a caller can check a laptop against a record without judging it" {
  record = assess_with_record(Policy(company()), sent(7, on), noon(7), none).record
  expect record.check_against(each(sent(7, on), Laptop { id: "L1", groups: [] }), noon(7)) succeeds
  expect record.check_against(sent(6, on), noon(7)) fails :later_report(morning(7), morning(6))
  expect record.check_against(Laptop { ..sent(7, on), id: "L2" }, noon(7)) fails :other_laptop("L1")
  expect record.check_against(sent(7, on), noon(7) - 30m) fails :later_time(noon(7))
}

test "a report from the future isn't the record's latest, even once its date has come" {
  var caller = Caller { definition: company() }
  expect caller.judge(7, sent(9, on)).standing == :unknown
  expect caller.judge(10, sent(8, on)).standing == :compliant
}

test "a slip gets one warning, whose deadline doesn't move" {
  var caller = after_passing()
  for day in [7, 7, 8] {
    assessment = caller.run(day, off)
    expect json.encode(assessment).contains(`"grace_began":"2027-01-07T12:00:00.000Z"`)
    expect notice(Policy(company()), assessment).trim_end() == """
      L1: in grace
        Next deadline: 2027-01-09 12:00 UTC, for Firewall
        Next report needed before 2027-01-09 12:00 UTC
        To do:
          1. Before 2027-01-09 12:00 UTC: Set Firewall to true.
        Checks:
          in grace  Firewall: false
                    grace began 2027-01-07 12:00 UTC, and is given once in 30 days
                    company needs true, due 2027-01-09 12:00 UTC
      """
  }

  expect summary(caller.run(9, off)) == ("blocked", noon(9))
}

test "the next report is needed by the next deadline, whether or not a fact goes stale" {
  var caller = Caller { definition: company() }
  needs_vpn = each(true, false)
  if needs_vpn { caller.definition.baselines[0].rules.push(vpn_on()) }
  expect caller.run(1, `{"firewall": true, "vpn": true}`).report_by == morning(4)

  values = `{"firewall": false, "vpn": true}`
  assessment = caller.run(7, values)
  expect notice(Policy(caller.definition), assessment).lines()[..3] == [
    "L1: in grace",
    "  Next deadline: 2027-01-09 12:00 UTC, for Firewall",
    "  Next report needed before 2027-01-09 12:00 UTC",
  ]
  expect json.encode(assessment).contains(`"report_by":"2027-01-09T12:00:00.000Z"`)
  expect assessment.findings[0].unknown_at is none
  if needs_vpn { expect assessment.findings[1].unknown_at == morning(10) }

  expect caller.run(8, `{}`) is Assessment { standing: :unknown, report_by: none, .. }
  expect caller.run(9, values) is Assessment { standing: :blocked, report_by: none, .. }
}

test "there's no grace without a pass, or without grace_hours" {
  var caller = Caller { definition: company() }
  expect caller.judge(6, sent(1, on)).standing == :unknown
  expect summary(caller.run(7, off)) == ("blocked", december(1))

  caller = after_passing()
  caller.definition.checks[0].grace_hours = none
  expect summary(caller.run(7, off)) == ("blocked", december(1))
}

test "grace can begin again just 30 days after it last began" {
  var caller = after_slipping()
  expect caller.run(9, off).standing == :blocked and caller.run(10, on).standing == :compliant
  if each(true, false) {
    for day in 36..=37 { expect summary(caller.run(day, off)) == ("blocked", noon(9)) }
  } else {
    expect summary(caller.run(37, off)) == ("in grace", noon(39))
  }
}

test "a value that's left out during grace is stale, and keeps its deadline" {
  var caller = after_slipping()
  expect notice(Policy(company()), caller.run(8, `{}`)).trim_end() == """
    L1: unknown
      Next deadline: 2027-01-09 12:00 UTC, for Firewall
      To do:
        1. Now: Send a fresh report that includes Firewall.
        2. Before 2027-01-09 12:00 UTC: Set Firewall to true.
      Checks:
        unknown   Firewall: false (stale)
                  grace began 2027-01-07 12:00 UTC, and is given once in 30 days
                  company needs true, due 2027-01-09 12:00 UTC
    """
}

test "an update keeps its date" {
  var caller = after_passing(Definition {
    ..company(),
    updates: [
      Update { ..os_update("15.2", 1, 1), released: december(10), due: december(24) },
      os_update("15.3", 7, 7),
    ],
  })

  assessment = caller.run(7, each(`{"firewall": true, "os": "15.2"}`, on))
  expect summary(assessment) == ("blocked", january(7))
  expect assessment.findings[1].grace_began is none
}

test "grace doesn't stand in for a safeguard, and a lapse begins none" {
  var caller = Caller { definition: company_with_exception() }
  expect caller.run(1, `{"firewall": false, "vpn": true}`).standing == :compliant
  assessment = caller.run(7, `{"firewall": false, "vpn": false}`)
  expect summary(assessment) == ("blocked", december(1))
  expect assessment.next_deadline?.check == "firewall"
  expect assessment.findings[0].exceptions[0].state == :lapsed
  expect assessment.findings[1].status == :in_grace and assessment.findings[1].deadline == noon(9)
}

test "a slip that an exception covers has its grace then, and none at the expiry" {
  var caller = after_passing(company_with_exception())
  values = `{"firewall": false, "vpn": true}`
  expect caller.run(7, values).standing == :compliant
  expect summary(caller.run(60, values)) == ("blocked", noon(9))
}

test "only a baseline that's due in less than grace_hours begins grace" {
  (due, began) = each<(Moment, Moment?)>((noon(9) - 1us, noon(7)), (noon(9), none))
  var caller = after_passing()
  caller.definition.baselines[0].due = due
  for day in 7..=8 {
    assessment = caller.run(day, off)
    expect summary(assessment) == ("in grace", noon(9))
    expect assessment.findings[0].grace_began == began
  }
}

test "a change to grace_hours leaves a grace that has begun" {
  var caller = after_slipping()
  caller.definition.checks[0].grace_hours = each(none, 1, 500)
  expect summary(caller.run(8, off)) == ("in grace", noon(9))
}

test "the longest grace can be stored" {
  var caller = after_passing()
  caller.definition.checks[0].grace_hours = Int.max_value()
  for day in [7, 1000] { expect caller.run(day, off).standing == :in_grace }
}

test "a kept value that an exception covers has to be reported again" {
  var caller = Caller { definition: company_with_exception() }
  _ = caller.run(1, `{"firewall": false, "vpn": true}`)
  text = notice(Policy(caller.definition), caller.run(7, `{"vpn": true}`))
  expect text.lines().filter(line => line.contains(". Before")) == [
    "    1. Before 2027-03-01 00:00 UTC: Set Firewall to true.",
    "    2. Before 2027-03-01 00:00 UTC: Send a fresh report that includes Firewall.",
  ]
}
