// Finds the exceptions that a laptop is using, so that no fix ends one by accident.
import ./definitions { Definition, Exception }
import ./findings { Finding }
import ./laptops { Laptop, Name }
import ./policies { Policy }
import ./terms { is_in_force }
import ./waivers { Waiver, end_of_cover, waivers_for }

// An exception that a check relies on, now or before its deadline.
pub data Cover { check: Name, waiver: Waiver }

// Whether this is that exception, with all of its safeguards.
pub spec fn Cover.is_for(self, exception: Exception) -> Bool {
  @check == exception.check and @waiver.is_for(exception)
}

// Whether the covers have each of this finding's exceptions that's in force, unless it has passed.
spec fn has_all_for(
  covers: [Cover],
  finding: Finding,
  definition: Definition,
  laptop: Laptop,
  now: Moment,
) -> Bool {
  every exception in definition.exceptions {
    if finding.status is not :passed
        and exception.laptop == laptop.id
        and exception.check == finding.check
        and is_in_force(definition, laptop, exception, now) {
      any cover in covers { cover.is_for(exception) }
    }
  }
}

fn covers_of(policy: Policy, laptop: Laptop, finding: Finding, now: Moment) -> List<Cover> {
  claim has_all_for(result, finding, policy.definition, laptop, now)

  if finding.status is :passed { return [] }
  waivers = waivers_for(policy, policy.own_check(finding.check), laptop)

  // An unknown fact has no deadline, but a fresh report would bring back the exceptions it has.
  needed_until = max(finding.deadline else now, end_of_cover(waivers, now))
  needed = waivers.filter(waiver => waiver.covers_some_of(now, needed_until))

  // An exception that's in force now is always among those that are needed.
  prove every waiver in waivers {
    if waiver.covers(now) { needed.has(waiver) }
  }

  prove every exception in policy.definition.exceptions {
    if exception.laptop == laptop.id
        and exception.check == finding.check
        and is_in_force(policy.definition, laptop, exception, now) {
      any waiver in needed { waiver.is_for(exception) }
    }
  }

  needed.map(waiver => Cover { check: finding.check, waiver })
}

pub fn covers_in_use(
  policy: Policy,
  laptop: Laptop,
  findings: [Finding],
  now: Moment,
) -> List<Cover> {
  claim every finding in findings { has_all_for(result, finding, policy.definition, laptop, now) }

  var covers = List<Cover>()
  for finding in findings { covers.append(covers_of(policy, laptop, finding, now)) }

  covers
}
