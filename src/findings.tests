import ./definitions { Baseline, Definition, Exception, Rule, Update }
import ./helpers {
  firewall, firewall_exception, january, lock, lock_exception, lock_within, office, os, os_at,
  os_update, reporting,
}

fn finding(
  check: Check,
  laptop: Laptop,
  now: Moment,
  take definition: Definition = office(),
) -> Finding {
  judge(Policy(definition), check, laptop, now)?.finding else panic("the check applies")
}

test "a check that no baseline of the laptop names doesn't apply" {
  expect judge(Policy(office()), lock(), reporting(10, `{"lock": 99}`), january(10)) is none
}

test "a good value passes until it's stale" {
  laptop = reporting(10, `{"firewall": true}`)
  expect finding(firewall(), laptop, january(12) - 1us)
    is Finding { status: :passed, freshness: :fresh, deadline: none, .. }
  expect finding(firewall(), laptop, january(10)).unknown_at == january(12)
  expect finding(firewall(), laptop, january(12))
    is Finding { status: :unknown, freshness: :stale, unknown_at: none, .. }
}

test "a missing, unreadable or future value proves nothing" {
  (laptop, freshness) = each(
    (Laptop { id: "L1", groups: [] }, Freshness.missing),
    (reporting(10, `{}`), Freshness.missing),
    (reporting(10, `{"firewall": "yes"}`), Freshness.unreadable),
    (reporting(11, `{"firewall": true}`), Freshness.misdated),
  )
  found = finding(firewall(), laptop, january(10))
  expect found.status == :unknown and found.freshness == freshness
}

test "a bad value is in grace until the very moment of its deadline" {
  laptop = reporting(19, `{"lock": 10}`, ["travel"])
  expect finding(lock(), laptop, january(20) - 1us).status == :in_grace
  expect finding(lock(), laptop, january(19)).deadline == january(20)
  expect finding(lock(), laptop, january(19)).unknown_at is none
  expect finding(lock(), laptop, january(20)).status == :overdue
}

test "a stale bad value gets no grace, and keeps its deadline" {
  found = finding(lock(), reporting(10, `{"lock": 10}`, ["travel"]), january(11))
  expect found.status == :unknown and found.deadline == january(20)
}

test "neither silence nor a wrong clock lifts a block" {
  laptop = reporting(each(2, 31), `{"firewall": false}`)
  expect finding(firewall(), laptop, january(15)).status == :overdue
}

test "a stricter rule with a later deadline doesn't postpone a looser one" {
  found = finding(lock(), reporting(10, `{"lock": 30}`, ["travel", "finance"]), january(10))
  expect found.status == :overdue and found.deadline == january(1)
  expect found.expected == :at_most(5) and found.required_by == ["money", "road"]
  expect found.unmet.map(unmet => unmet.due) == [january(1), january(20)]
}

test "a stricter rule doesn't take on the deadline of a looser one that's met" {
  found = finding(lock(), reporting(10, `{"lock": 10}`, ["travel", "finance"]), january(10))
  expect found.status == :in_grace and found.unmet.map(unmet => unmet.source) == ["road"]
}

test "baselines that contradict each other can't be passed" {
  var definition = office()
  rule = Rule { check: "firewall", expected: :equals(false) }
  definition.baselines.push(Baseline { id: "lab", due: january(1), rules: [rule] })
  laptop = reporting(10, each(`{"firewall": true}`, `{"firewall": false}`))
  expect finding(firewall(), laptop, january(10), definition)
    is Finding { status: :overdue, expected: none, .. }
}

// 14.10 comes out on January 12, after the deadline for 14.9. The list isn't in order.
fn patched() -> Definition {
  Definition { ..office(), updates: [os_update("14.10", 12, 26), os_update("14.9", 3, 10)] }
}

fn os_finding(version: Str, day: Int) -> Finding {
  finding(os(), reporting(day, os_at(version)), january(day), patched())
}

test "an update asks nothing before its release" {
  expect judge(Policy(patched()), os(), reporting(2, `{"os": "1"}`), january(3) - 1us) is none
  expect os_finding("14.9", 11).status == :passed
  expect os_finding("14.9", 12).status == :in_grace
}

test "a newer update doesn't restart an overdue deadline" {
  found = os_finding("14.8", each(10, 12, 27))
  expect found.status == :overdue and found.deadline == january(10)
}

test "installing the overdue update leaves the newer one's grace" {
  expect os_finding("14.9.1", 12).deadline == january(26)
}

test "the newest version meets every update before it" {
  expect os_finding(each("14.10", "14.10.0", "15"), 27).status == :passed
  expect os_finding("14.8", 12).expected == os_update("14.10", 12, 26).rule().expected
}

test "an update is only for its groups" {
  definition = Definition {
    ..office(),
    updates: [Update { ..os_update("15", 1, 2), groups: ["travel"] }],
  }

  expect judge(Policy(definition), os(), reporting(9, `{"os": "1"}`), january(9)) is none
  expect finding(os(), reporting(9, `{"os": "1"}`, ["travel"]), january(9), definition).status
    == :overdue
}

// Judges the lock of a laptop in finance that reported on January 10.
fn excepted(values: Str, take exceptions: List<Exception>, day: Int = 10) -> Finding {
  laptop = reporting(10, values, ["finance"])
  finding(lock(), laptop, january(day), Definition { ..office(), exceptions })
}

const long_lock = `{"lock": 60, "firewall": true}`

test "an exception waives a check, and its end is the deadline" {
  found = excepted(long_lock, [lock_exception("EX-1", 5, 11)])
  expect found.status == :waived and found.deadline == january(11)
  expect found.exceptions.map(review => (review.id, review.state)) == [("EX-1", :active)]
}

test "when an exception expires or lapses, the first deadline is back" {
  found = each(
    excepted(long_lock, [lock_exception("EX-1", 5, 11)], day: 11),
    excepted(`{"lock": 60, "firewall": false}`, [lock_exception("EX-1", 5, 11)]),
    excepted(`{"lock": 60}`, [lock_exception("EX-1", 5, 11)]),
    excepted(long_lock, [lock_exception("EX-1", 11, 20)]),
  )
  expect found.status == :overdue and found.deadline == january(1)
}

test "a stale safeguard leaves the check unknown" {
  expect excepted(long_lock, [lock_exception("EX-1", 5, 20)]).unknown_at == january(12)
  found = excepted(long_lock, [lock_exception("EX-1", 5, 20)], day: 12)
  expect found.status == :unknown and found.deadline == january(20)
}

test "a renewal moves the deadline only if its own safeguards hold" {
  first = lock_exception("EX-1", 5, 11)
  renewal = lock_exception("EX-2", 11, 25)
  expect excepted(long_lock, [renewal, first]).deadline == january(25)
  stricter = Exception { ..renewal, safeguards: [Rule { check: "lock", expected: :at_most(30) }] }
  expect excepted(long_lock, [stricter, first]).deadline == january(11)
}

test "an exception that ends during grace doesn't shorten it" {
  definition = Definition { ..office(), exceptions: [lock_exception("EX-1", 5, 11)] }
  found = finding(lock(), reporting(10, long_lock, ["travel"]), january(10), definition)
  expect found.status == :waived and found.deadline == january(20)
}

test "an exception covers a fact that the laptop can't report" {
  found = excepted(`{"firewall": true}`, [lock_exception("EX-1", 5, 11)])
  expect found.status == :waived and found.deadline == january(11)
}

test "a check that passes doesn't need its exception" {
  values = each(`{"lock": 5, "firewall": true}`, `{"lock": 5, "firewall": false}`)
  found = excepted(values, [lock_exception("EX-1", 5, 11)])
  expect found.status == :passed and found.deadline is none
}

test "two exceptions can't hold each other up" {
  for_lock = lock_exception("EX-1", 5, 20)
  for_firewall = firewall_exception("EX-2", [lock_within(15)], 5, 20)
  expect excepted(`{"lock": 60, "firewall": false}`, [for_lock, for_firewall]).status == :overdue
}
