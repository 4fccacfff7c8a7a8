// What the tests of several modules share.
import json
import time
import ./assessments { Assessment }
import ./definitions { Baseline, Check, Definition, Exception, Rule, Update }
import ./judgments { assess_with_record }
import ./laptops { Fact, Laptop, Name, Report }
import ./policies { Policy }
import ./records { Record }
import ./values { Version }

// Midnight UTC at the start of this day of January 2027. Days count on past the ends of the month,
// so day 36 is February 5, and day 0 is December 31.
pub fn january(day: Int) -> Moment {
  (time.Date.of(2027, 1, 1) else panic("that's a date")).start_of_day() + 24h * (day - 1)
}

pub fn december(day: Int) -> Moment { january(day - 31) }

pub fn march(day: Int) -> Moment { january(day + 59) }

pub fn noon(day: Int) -> Moment { january(day) + 12h }

// A report from this time is an hour old at noon.
pub fn morning(day: Int) -> Moment { january(day) + 11h }

pub fn firewall() -> Check {
  Check { id: "firewall", title: "Firewall", kind: :flag, max_age_hours: 48 }
}

pub fn lock() -> Check {
  Check { id: "lock", title: "Lock", kind: :number, max_age_hours: 72 }
}

pub fn os() -> Check {
  Check { id: "os", title: "OS", kind: :version, max_age_hours: 72 }
}

pub fn vpn() -> Check {
  Check { id: "vpn", title: "VPN", kind: :flag, max_age_hours: 72 }
}

pub fn firewall_on() -> Rule { Rule { check: "firewall", expected: :equals(true) } }

pub fn vpn_on() -> Rule { Rule { check: "vpn", expected: :equals(true) } }

pub fn lock_within(minutes: Int) -> Rule { Rule { check: "lock", expected: :at_most(minutes) } }

pub fn os_update(version: Str, released: Int, due: Int) -> Update {
  Update {
    id: "os-{version}",
    check: "os",
    version: Version.read(version) else panic("the test gives a version"),
    released: january(released),
    due: january(due),
  }
}

// Since January 1, everyone needs a firewall, and finance needs a lock of at most 15 minutes. From
// January 20, travelers need one of at most 5 minutes, and they have to report every day.
pub fn office() -> Definition {
  Definition {
    groups: ["finance", "travel"],
    checks: [firewall(), lock(), os()],
    baselines: [
      Baseline { id: "company", due: january(1), rules: [firewall_on()] },
      Baseline { id: "money", groups: ["finance"], due: january(1), rules: [lock_within(15)] },
      Baseline {
        id: "road",
        groups: ["travel"],
        due: january(20),
        max_age_hours: 24,
        rules: [lock_within(5)],
      },
    ],
  }
}

// Lets L1 off the check between these moments, while it meets the safeguards.
pub fn exception_for(
  check: Name,
  id: Name,
  starts: Moment,
  expires: Moment,
  take safeguards: List<Rule>,
) -> Exception {
  Exception { id, laptop: "L1", check, approved_by: "ann", starts, expires, safeguards }
}

// Lets L1 off the lock between these days, while its firewall is on.
pub fn lock_exception(id: Name, starts: Int, expires: Int) -> Exception {
  exception_for("lock", id, january(starts), january(expires), [firewall_on()])
}

// Lets L1 off the firewall between these days, while it meets the safeguards.
pub fn firewall_exception(
  id: Name,
  take safeguards: List<Rule>,
  starts: Int = 1,
  expires: Int = 25,
) -> Exception {
  exception_for("firewall", id, january(starts), january(expires), safeguards)
}

// The laptop L1, which reported the members of the JSON object `values` at this moment.
pub fn reporting_at(reported_at: Moment, values: Str, groups: List<Name> = []) -> Laptop {
  var facts = Map<Text, Fact>()
  for name, value in json.decode<Map<Text, json.Tree>>(values) { facts[name] = Fact { value } }
  Laptop { id: "L1", groups, report: Report { reported_at, facts } }
}

// The same, at the start of this day.
pub fn reporting(day: Int, values: Str, groups: List<Name> = []) -> Laptop {
  reporting_at(january(day), values, groups)
}

// The same, in the morning of this day.
pub fn sent(day: Int, values: Str) -> Laptop { reporting_at(morning(day), values) }

// The values of a report that has only this version of the OS.
pub fn os_at(version: Str) -> Text { json.object().put("os", version).finish() }

// A program that stores L1's record as JSON between calls. Its policy can be changed in between.
pub data Caller { definition: Definition, stored: Text? = none }

// Judges the laptop at noon on this day.
pub fn Caller.judge(edit self, day: Int, laptop: Laptop) -> Assessment {
  record = @stored.map(text => Record.from_json(text))
  judgment = assess_with_record(Policy(@definition), laptop, noon(day), record)
  @stored = json.encode(judgment.record)
  judgment.assessment
}

// Judges L1 at noon on this day, by that morning's report.
pub fn Caller.run(edit self, day: Int, values: Str) -> Assessment { @judge(day, sent(day, values)) }
