// Finds the exceptions that a laptop is using, so that no fix ends one by accident.
import ./definitions { Exception }
import ./findings { Finding }
import ./laptops { Laptop, Name }
import ./policies { Policy }
import ./terms { is_in_force }
import ./waivers { Waiver, end_of_cover, waivers_for }

// An exception that a check relies on, now or before its deadline.
pub data Cover { check: Name, waiver: Waiver }

// Whether this is that exception, with all of its safeguards.
pub spec fn Cover.is_for(self, exception: Exception) -> Bool {
  opaque
  @check == exception.check and @waiver.is_for(exception)
}

fn covers_of(finding: Finding, waivers: [Waiver], now: Moment) -> List<Cover> {
  claim every waiver in waivers {
    if waiver.covers(now) {
      any cover in result { cover.check == finding.check and cover.waiver == waiver }
    }
  }

  // An unknown fact has no deadline, but a fresh report would bring back the exceptions it has.
  needed_until = max(finding.deadline else now, end_of_cover(waivers, now))
  waivers
    .filter(waiver => waiver.covers_some_of(now, needed_until))
    .map(waiver => Cover { check: finding.check, waiver })
}

pub fn covers_in_use(
  policy: Policy,
  laptop: Laptop,
  findings: [Finding],
  now: Moment,
) -> List<Cover> {
  claim every finding in findings {
    every exception in policy.definition.exceptions {
      if finding.status is not :passed
          and exception.laptop == laptop.id
          and exception.check == finding.check
          and is_in_force(policy.definition, laptop, exception, now) {
        any cover in result { cover.is_for(exception) }
      }
    }
  }

  findings.flat_map(finding => {
    if finding.status is :passed { return [] }
    covers_of(finding, waivers_for(policy, policy.check(finding.check), laptop), now)
  })
}
