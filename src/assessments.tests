import ./definitions { Definition }
import ./helpers { january, office, os_update, reporting }

fn assessed(values: Str, groups: List<Name>) -> Assessment {
  assess(Policy(office()), reporting(10, values, groups), january(10))
}

test "a laptop's standing is the worst of its findings" {
  expect assessed(`{"firewall": true, "lock": 5}`, ["travel"]).standing == :compliant
  expect assessed(`{"firewall": true, "lock": 9}`, ["travel"]).standing == :in_grace
  expect assessed(`{"lock": 9}`, ["travel"]).standing == :unknown
  expect assessed(`{"firewall": false}`, ["travel"]).standing == :blocked
}

test "each check that applies is listed once, and no other" {
  expect assessed(`{}`, ["travel", "finance"]).findings.map(finding => finding.check)
    == ["firewall", "lock"]
  expect assessed(`{"lock": 1, "wifi": 2}`, []).findings.map(finding => finding.check)
    == ["firewall"]
}

test "the next deadline is the earliest that's open, even if it has passed" {
  expect assessed(`{"firewall": true, "lock": 5}`, ["travel"]).next_deadline is none
  expect assessed(`{"firewall": true, "lock": 9}`, ["travel"]).next_deadline
    == Deadline { at: january(20), check: "lock" }
  expect assessed(`{"firewall": false, "lock": 9}`, ["travel"]).next_deadline
    == Deadline { at: january(1), check: "firewall" }
}

test "a new report is needed when the first fact goes stale" {
  expect assessed(`{"firewall": true, "lock": 5}`, ["finance"]).report_by == january(12)
  expect assessed(`{"firewall": true, "lock": 9}`, ["travel"]).report_by == january(11)
  expect assessed(`{"firewall": true}`, ["finance"]).report_by is none
}

test "a laptop in a misspelled group isn't compliant, and can still be blocked" {
  assessment = assessed(`{"firewall": true}`, ["finanse"])
  expect assessment.standing == :unknown and assessment.unknown_groups == ["finanse"]
  expect assessed(`{"firewall": false}`, ["finanse"]).standing == :blocked
}

test "a laptop that no check applies to isn't compliant" {
  policy = Policy(Definition { ..office(), baselines: [] })
  expect assess(policy, reporting(10, `{"firewall": true}`), january(10)).standing == :unknown
}

test "an update that's due at its release blocks at once, with no warning" {
  policy = Policy(Definition { ..office(), updates: [os_update("14.2", 11, 11)] })
  laptop = reporting(10, `{"firewall": true, "os": "14.1"}`)
  before = assess(policy, laptop, january(11) - 1us)
  expect before.standing == :compliant and before.next_deadline is none and before.fixes == []
  expect assess(policy, laptop, january(11)).standing == :blocked
}
