import ./assessments { assess }
import ./definitions { Baseline, Check, Definition, Exception }
import ./helpers { january, office, reporting }
import ./values { Expectation }

fn rule(check: Name, take expected: Expectation) -> Rule { Rule { check, expected } }

fn vpn_on() -> Rule { rule("vpn", :equals(true)) }

// Lets L1 off the firewall between these days.
fn exception(
  id: Name,
  take safeguards: List<Rule>,
  starts: Int = 1,
  expires: Int = 25,
) -> Exception {
  Exception {
    id,
    laptop: "L1",
    check: "firewall",
    approved_by: "ann",
    starts: january(starts),
    expires: january(expires),
    safeguards,
  }
}

// Everyone needs a firewall from the given day, and a lock of 1 to 15 minutes from January 1.
// Nothing but an exception needs the VPN.
fn company(take exceptions: List<Exception>, firewall_due: Int = 1) -> Definition {
  Definition {
    checks: office().checks + [Check { id: "vpn", title: "VPN", kind: :flag, max_age_hours: 48 }],
    baselines: [
      Baseline {
        id: "network",
        due: january(firewall_due),
        rules: [rule("firewall", :equals(true))],
      },
      Baseline { id: "screen", due: january(1), rules: [rule("lock", :between(1, 15))] },
    ],
    exceptions,
  }
}

// The steps that are offered on January 10, each with the id of its exception.
fn offered(take definition: Definition, values: Str) -> List<(Name, Rule)> {
  assess(Policy(definition), reporting(10, values), january(10)).fixes.filter_map(fix => {
    :restore_safeguard(restore) = fix.action else return none
    (restore.exception, restore.safeguard)
  })
}

const both_off = `{"firewall": false, "vpn": false, "lock": 10}`

test "an exception is offered from the moment it starts until it expires" {
  firewall_due = each(1, 20)
  expect offered(company([exception("E1", [vpn_on()], starts: 10)], firewall_due), both_off)
    == [("E1", vpn_on())]
  expect offered(company([exception("E1", [vpn_on()], starts: 14)], firewall_due), both_off) == []
  expect offered(company([exception("E1", [vpn_on()], expires: 10)], firewall_due), both_off) == []
}

test "a renewal is offered before it starts, unless it leaves a gap" {
  current = exception("E1", [], expires: 14)
  expect offered(company([current, exception("E2", [vpn_on()], starts: 14)]), both_off)
    == [("E2", vpn_on())]
  expect offered(company([current, exception("E2", [vpn_on()], starts: 15)]), both_off) == []
}
