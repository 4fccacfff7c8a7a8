import json
import ./assessments { assess }
import ./definitions { Baseline, Definition, Exception, Rule }
import ./helpers {
  firewall_exception, firewall_on, january, lock_exception, lock_within, office, os_update,
  reporting,
}
import ./laptops { Laptop }
import ./policies { Policy }

fn fixes(take definition: Definition, laptop: Laptop) -> List<Fix> {
  assess(Policy(definition), laptop, january(10)).fixes
}

fn change_to(rule: Rule) -> Action {
  :change(Change { check: rule.check, expected: rule.expected })
}

fn change(rule: Rule, day: Int) -> Fix { Fix { deadline: january(day), action: change_to(rule) } }

fn report_now(take checks: List<Name>) -> Fix {
  Fix { deadline: none, action: :send_report(Facts { checks }) }
}

test "a laptop that passes everything has nothing to fix" {
  expect fixes(office(), reporting(10, `{"firewall": true, "lock": 5}`, ["travel"])) == []
}

test "what's overdue comes first, then what's unknown, then what's to come" {
  update = os_update("14.2", 1, each(5, 10))
  laptop = reporting(10, `{"lock": 9, "os": "14.1"}`, ["travel"])
  expect fixes(Definition { ..office(), updates: [update] }, laptop) == [
    Fix { deadline: update.due, action: change_to(update.rule()) },
    report_now(["firewall"]),
    change(lock_within(5), 20),
  ]
}

test "fixes with the same deadline are in the policy's order" {
  expect fixes(office(), reporting(10, `{"lock": 60, "firewall": false}`, ["finance"]))
    == [change(firewall_on(), 1), change(lock_within(15), 1)]
}

test "several missing updates are one fix: the newest, by the earliest deadline" {
  newest = os_update("14.3", 9, 23)
  definition = Definition { ..office(), updates: [os_update("14.2", 1, 5), newest] }
  expect fixes(definition, reporting(10, `{"firewall": true, "os": "14.1"}`))
    == [change(newest.rule(), 5)]
}

test "a stale report is one fix, however many checks it leaves unknown" {
  expect fixes(office(), reporting(2, `{"firewall": true, "lock": 5}`, ["finance"]))
    == [report_now(["firewall", "lock"])]
}

fn with_exception(expires: Int) -> Definition {
  Definition { ..office(), exceptions: [lock_exception("EX-1", 1, expires)] }
}

test "a waived check has to be fixed, or reported, before its exception ends" {
  expect fixes(with_exception(15), reporting(10, `{"firewall": true, "lock": 60}`, ["finance"]))
    == [change(lock_within(15), 15)]
  expect fixes(with_exception(15), reporting(10, `{"firewall": true}`, ["finance"]))
    == [Fix { ..report_now(["lock"]), deadline: january(15) }]
}

test "a lapsed exception's safeguard is offered, unless that would gain no time" {
  values = `{"firewall": false, "lock": 60}`
  restore = Restore { safeguard: firewall_on(), exception: "EX-1", covers: "lock" }
  expect fixes(with_exception(15), reporting(10, values, ["finance"])) == [
    change(firewall_on(), 1),
    Fix { deadline: january(1), action: :restore_safeguard(restore) },
    change(lock_within(15), 1),
  ]
  expect fixes(with_exception(each(10, 20)), reporting(10, values, ["travel"]))
    == [change(firewall_on(), 1), change(lock_within(5), 20)]
}

test "a stale safeguard is asked for, even if no baseline needs it" {
  var definition = with_exception(15)
  definition.baselines.retain(baseline => baseline.id != "company")
  expect fixes(definition, reporting(8, `{"firewall": true, "lock": 60}`, ["finance"]))
    == [report_now(["firewall"]), change(lock_within(15), 15)]
}

test "a change warns only of an exception that another check is using" {
  exception = firewall_exception("EX-1", [Rule { check: "lock", expected: :at_least(8) }])
  laptop = reporting(10, `{"firewall": false, "lock": 9}`, ["travel"])
  expect json.encode(fixes(Definition { ..office(), exceptions: [exception] }, laptop)[0])
    .ends_with(`"risks":[{"exception":"EX-1","covers":"firewall","kept_by":null}]}}`)

  (unused, values) = each(
    (exception, `{"firewall": true, "lock": 9}`),
    (Exception { ..exception, check: "lock" }, `{"firewall": true, "lock": 9}`),
    (Exception { ..exception, expires: january(10) }, `{"firewall": false, "lock": 9}`),
  )
  definition = Definition { ..office(), exceptions: [unused] }
  expect fixes(definition, reporting(10, values, ["travel"])).last()?.action
    == change_to(lock_within(5))
}

test "a conflict and an unknown group are for IT to fix" {
  var definition = office()
  rule = Rule { check: "firewall", expected: :equals(false) }
  definition.baselines.push(Baseline { id: "lab", due: january(2), rules: [rule] })
  conflict = Conflict { check: "firewall", sources: ["company", "lab"] }
  expect fixes(definition, reporting(10, `{"firewall": true}`, ["typo"])) == [
    Fix { deadline: january(2), action: :resolve_conflict(conflict) },
    Fix { deadline: none, action: :review_groups },
  ]
}
