// The terms that the claims are written in. They speak of a policy and a report just as those were
// given, and are kept apart from the code that they judge.
import ./definitions { Check, Definition, Exception, Groups, Rule }
import ./laptops { Laptop }
import ./values { Expectation }

pub spec fn is_for(groups: Groups?, laptop: Laptop) -> Bool {
  match groups {
    some(named) => any group in named { laptop.groups.has(group) }
    none => true
  }
}

// Whether one of the laptop's baselines, or of its released updates, expects this of the check by
// this deadline.
pub spec fn is_demanded(
  definition: Definition,
  laptop: Laptop,
  check: Check,
  now: Moment,
  expected: Expectation,
  due: Moment,
) -> Bool {
  by_baseline = any baseline in definition.baselines {
    is_for(baseline.groups, laptop)
      and baseline.due == due
      and any rule in baseline.rules { rule.check == check.id and rule.expected == expected }
  }

  by_update = any update in definition.updates {
    is_for(update.groups, laptop)
      and update.due == due
      and update.released <= now
      and update.check == check.id
      and expected is :min_version(version)
      and version == update.version
  }

  by_baseline or by_update
}

// Whether one of the laptop's baselines, or of its released updates, names the check.
pub spec fn is_applicable(
  definition: Definition,
  laptop: Laptop,
  check: Check,
  now: Moment,
) -> Bool {
  by_baseline = any baseline in definition.baselines {
    is_for(baseline.groups, laptop) and any rule in baseline.rules { rule.check == check.id }
  }

  by_update = any update in definition.updates {
    is_for(update.groups, laptop) and update.released <= now and update.check == check.id
  }

  by_baseline or by_update
}

// Whether something from the moment `since` is within every age limit on this check and laptop.
pub spec fn is_recent(
  definition: Definition,
  laptop: Laptop,
  check: Check,
  since: Moment,
  now: Moment,
) -> Bool {
  now < since + 1h * check.max_age_hours and every baseline in definition.baselines {
    if is_for(baseline.groups, laptop) and baseline.max_age_hours is some(hours) {
      now < since + 1h * hours
    }
  }
}

pub spec fn is_exception_for(exception: Exception, laptop: Laptop, check: Check) -> Bool {
  exception.laptop == laptop.id and exception.check == check.id
}
