import ./assessments { assess }
import ./definitions { Baseline, Check, Definition, Exception }
import ./fixes { Facts }
import ./helpers { firewall_exception, firewall_on, january, office, reporting, vpn, vpn_on }

fn rule(check: Name, take expected: Expectation) -> Rule { Rule { check, expected } }

// Everyone needs a firewall from the given day, and a lock of 1 to 15 minutes from January 1.
// Nothing but an exception needs the VPN.
fn company(take exceptions: List<Exception>, firewall_due: Int = 1) -> Definition {
  Definition {
    checks: office().checks + [Check { ..vpn(), max_age_hours: 48 }],
    baselines: [
      Baseline { id: "network", due: january(firewall_due), rules: [firewall_on()] },
      Baseline { id: "screen", due: january(1), rules: [rule("lock", :between(1, 15))] },
    ],
    exceptions,
  }
}

// The steps that are offered on January 10, each with the id of its exception.
fn offered(take definition: Definition, values: Str, reported: Int = 10) -> List<(Name, Rule)> {
  assess(Policy(definition), reporting(reported, values), january(10)).fixes.filter_map(fix => {
    :restore_safeguard(restore) = fix.action else return none
    (restore.exception, restore.safeguard)
  })
}

const both_off = `{"firewall": false, "vpn": false, "lock": 10}`

test "an exception is offered from the moment it starts until it expires" {
  firewall_due = each(1, 20)
  expect offered(
    company([firewall_exception("E1", [vpn_on()], starts: 10)], firewall_due),
    both_off,
  ) == [("E1", vpn_on())]
  expect offered(
    company([firewall_exception("E1", [vpn_on()], starts: 14)], firewall_due),
    both_off,
  ) == []
  expect offered(
    company([firewall_exception("E1", [vpn_on()], expires: 10)], firewall_due),
    both_off,
  ) == []
}

test "a renewal is offered before it starts, unless it leaves a gap" {
  current = firewall_exception("E1", [], expires: 14)
  expect offered(company([current, firewall_exception("E2", [vpn_on()], starts: 14)]), both_off)
    == [("E2", vpn_on())]
  expect offered(company([current, firewall_exception("E2", [vpn_on()], starts: 15)]), both_off)
    == []
}

// Lets L1 off the firewall, while its lock is as expected.
fn relying_on_lock(id: Name, take expected: Expectation) -> Exception {
  firewall_exception(id, [rule("lock", expected)])
}

test "a safeguard that would break a baseline isn't offered" {
  expect offered(company([relying_on_lock("E1", :at_most(0))]), both_off) == []
}

test "a step asks for a value that meets the baselines too" {
  expect offered(company([relying_on_lock("E1", :at_most(5))]), both_off)
    == [("E1", rule("lock", :between(1, 5)))]
}

test "a safeguard on the covered check needn't meet the rule that it's let off" {
  floor = rule("lock", :between(30, 60))
  definition = company([Exception { ..firewall_exception("E1", [floor]), check: "lock" }])
  expect offered(definition, `{"firewall": true, "lock": 90}`) == [("E1", floor)]
}

test "a step keeps the exception's other safeguards, and is given once" {
  (other, expected) = each(
    (Expectation.at_least(3), Expectation.between(3, 5)),
    (Expectation.at_most(4), Expectation.between(1, 4)),
  )
  definition = company([firewall_exception("E1", [rule("lock", :at_most(5)), rule("lock", other)])])
  expect offered(definition, both_off) == [("E1", rule("lock", expected))]
}

test "an exception whose safeguards contradict each other isn't offered" {
  definition = company([firewall_exception("E1", [vpn_on(), rule("vpn", :equals(false))])])
  expect offered(definition, both_off) == []
}

test "a step doesn't lapse an exception that's in use" {
  in_use = Exception { ..firewall_exception("E1", [rule("vpn", :equals(false))]), check: "lock" }
  definition = company([in_use, firewall_exception("E2", [vpn_on()])])
  expect offered(definition, `{"firewall": false, "vpn": false, "lock": 60}`) == []
  expect offered(definition, both_off) == [("E2", vpn_on())]  // The lock passes without E1.
}

test "of two exceptions that can't both be restored, the first is offered" {
  short = relying_on_lock("E1", :at_most(5))
  expect offered(company([short, relying_on_lock("E2", :at_least(12))]), both_off)
    == [("E1", rule("lock", :between(1, 5)))]
  expect offered(company([short, firewall_exception("E2", [vpn_on()])]), both_off)
    == [("E1", rule("lock", :between(1, 5))), ("E2", vpn_on())]
}

const all_wrong = `{"firewall": false, "vpn": false, "lock": 60}`

test "a safeguard that holds gets a step if another fix could break it" {
  expect offered(
    company([firewall_exception("E1", [vpn_on(), rule("lock", :at_most(90))])]),
    all_wrong,
  ) == [("E1", vpn_on())]
  expect offered(
    company([firewall_exception("E1", [vpn_on(), rule("lock", :at_least(5))])]),
    all_wrong,
  ) == [("E1", vpn_on()), ("E1", rule("lock", :between(5, 15)))]
  expect offered(
    company([firewall_exception("E1", [vpn_on(), rule("lock", :at_least(30))])]),
    all_wrong,
  ) == []
}

test "a renewal also keeps the safeguards of the exception that it renews" {
  current = firewall_exception("E1", [rule("lock", :at_least(5))], expires: 14)
  expect offered(company([current, firewall_exception("E2", [vpn_on()], starts: 14)]), all_wrong)
    == [("E2", vpn_on()), ("E2", rule("lock", :between(5, 15)))]
}

test "a safeguard that held but is stale is asked for in the next report" {
  definition = company([firewall_exception("E1", [vpn_on(), rule("lock", :at_most(5))])])
  laptop = reporting(8, `{"firewall": false, "vpn": true, "lock": 10}`)
  expect assess(Policy(definition), laptop, january(10)).fixes.last()?.action
    == :send_report(Facts { checks: ["firewall", "vpn"] })
}

test "a safeguard that the report leaves out, or garbles, is asked for in the next report" {
  values = each(`{"firewall": false, "lock": 10}`, `{"firewall": false, "vpn": "on", "lock": 10}`)
  policy = Policy(company([firewall_exception("E1", [vpn_on()])]))
  expect assess(policy, reporting(10, values), january(10)).fixes.last()?.action
    == :send_report(Facts { checks: ["vpn"] })
}

test "a step doesn't lapse the exception for a fact that can't be reported, however old the report" {
  in_use = Exception { ..firewall_exception("E1", [rule("vpn", :equals(false))]), check: "lock" }
  policy = Policy(company([in_use, firewall_exception("E2", [vpn_on()])]))
  laptop = reporting(each(10, 2), `{"firewall": false, "vpn": false}`)
  expect not assess(policy, laptop, january(10)).fixes
    .any(fix => fix.action is :restore_safeguard(_))
}

test "an exception is offered unless its check's value is good, whatever the report's date" {
  definition = company([firewall_exception("E1", [vpn_on()])], firewall_due: each(1, 20))
  reported = each(2, 10, 11)
  expect offered(definition, `{"firewall": true, "vpn": false}`, reported) == []
  for values in [both_off, `{"firewall": "on", "vpn": false}`, `{"vpn": false}`] {
    expect offered(definition, values, reported) == [("E1", vpn_on())]
  }
}

test "an exception that isn't needed doesn't keep another from being offered" {
  vpn_off = rule("vpn", :equals(false))
  needed = Exception { ..firewall_exception("E2", [vpn_off]), check: "lock" }
  definition = company([firewall_exception("E1", [vpn_on()]), needed])
  expect offered(definition, `{"firewall": true, "lock": 60}`, reported: 2) == [("E2", vpn_off)]
}
