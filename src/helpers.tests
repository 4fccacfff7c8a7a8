// What the tests of several modules share.
import json
import time
import ./definitions { Baseline, Check, Definition, Exception, Rule, Update }
import ./laptops { Fact, Laptop, Name, Report }
import ./values { Version }

// Midnight UTC at the start of this day of January 2027.
pub fn january(day: Int) -> Moment {
  (time.Date.of(2027, 1, day) else panic("the test gives a day of January")).start_of_day()
}

pub fn firewall() -> Check {
  Check { id: "firewall", title: "Firewall", kind: :flag, max_age_hours: 48 }
}

pub fn lock() -> Check {
  Check { id: "lock", title: "Lock", kind: :number, max_age_hours: 72 }
}

pub fn os() -> Check {
  Check { id: "os", title: "OS", kind: :version, max_age_hours: 72 }
}

pub fn os_update(version: Str, released: Int, due: Int) -> Update {
  Update {
    id: "os-{version}",
    check: "os",
    version: Version.read(version) else panic("the test gives a version"),
    released: january(released),
    due: january(due),
  }
}

// Since January 1, everyone needs a firewall, and finance needs a lock of at most 15 minutes. From
// January 20, travelers need one of at most 5 minutes, and they have to report every day.
pub fn office() -> Definition {
  Definition {
    groups: ["finance", "travel"],
    checks: [firewall(), lock(), os()],
    baselines: [
      Baseline {
        id: "company",
        due: january(1),
        rules: [Rule { check: "firewall", expected: :equals(true) }],
      },
      Baseline {
        id: "money",
        groups: ["finance"],
        due: january(1),
        rules: [Rule { check: "lock", expected: :at_most(15) }],
      },
      Baseline {
        id: "road",
        groups: ["travel"],
        due: january(20),
        max_age_hours: 24,
        rules: [Rule { check: "lock", expected: :at_most(5) }],
      },
    ],
  }
}

// Lets L1 off the lock between these days, while its firewall is on.
pub fn lock_exception(id: Name, starts: Int, expires: Int) -> Exception {
  Exception {
    id,
    laptop: "L1",
    check: "lock",
    approved_by: "ann",
    starts: january(starts),
    expires: january(expires),
    safeguards: [Rule { check: "firewall", expected: :equals(true) }],
  }
}

// The laptop L1, which reported the members of the JSON object `values` on this day of January.
pub fn reporting(day: Int, values: Str, groups: List<Name> = []) -> Laptop {
  var facts = Map<Text, Fact>()
  for name, value in json.decode<Map<Text, json.Tree>>(values) { facts[name] = Fact { value } }
  Laptop { id: "L1", groups, report: Report { reported_at: january(day), facts } }
}
