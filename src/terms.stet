// The terms that the claims are written in. They speak of a policy and a report just as those were
// given, and are kept apart from the code that they judge. They call only `Kind.read` and
// `check_named`, whose own claims say just what those return.
import json
import ./definitions { Check, Definition, Exception, Groups, Rule }
import ./laptops { Laptop }
import ./values { Expectation, Kind, Value }

// Whether the text is whole numbers with dots between them.
pub spec fn is_version(text: Str) -> Bool {
  every digits in text.parts('.') { digits.parse_digits(10) is not none }
}

// The number at this position of a version, or 0 if the version is shorter.
pub spec fn version_part(text: Str, position: Int) -> Int {
  claim result >= 0

  if text.parts('.').get(position) is some(digits) { value_of_digits(digits, 10) } else { 0 }
}

// Whether the first number in which the versions differ is lower in `text`.
pub spec fn is_older(text: Str, other: Str) -> Bool {
  any at: Int {
    version_part(text, at) < version_part(other, at)
      and every i in 0..at { version_part(text, i) == version_part(other, i) }
  }
}

pub spec fn is_readable_as(kind: Kind, reported: json.Tree) -> Bool {
  match kind {
    :flag => reported is :bool(_)
    :number => reported.as_int() is not none
    :choice => reported is :text(_)
    :version => reported is :text(text) and is_version(text)
  }
}

// Whether the value is of this kind, and is just what was reported.
pub spec fn is_read_as(kind: Kind, reported: json.Tree, value: Value) -> Bool {
  match value {
    :flag(flag) => kind is :flag and reported is :bool(given) and given == flag
    :number(number) => kind is :number and reported.as_int() == number
    :choice(choice) => kind is :choice and reported is :text(text) and text == choice
    :version(version) => kind is :version and reported is :text(text) and text == version.spelling
  }
}

pub spec fn meets(value: Value, expected: Expectation) -> Bool {
  match (value, expected) {
    (:flag(flag), :equals(wanted)) => flag == wanted
    (:number(number), :at_least(low)) => low <= number
    (:number(number), :at_most(high)) => number <= high
    (:number(number), :between(low, high)) => low <= number and number <= high
    (:choice(choice), :one_of(allowed)) => any option in allowed { option == choice }
    (:version(version), :min_version(oldest)) => not is_older(version.spelling, oldest.spelling)
    else => false
  }
}

pub spec fn is_for(groups: Groups?, laptop: Laptop) -> Bool {
  match groups {
    some(named) => any group in named { laptop.groups.has(group) }
    none => true
  }
}

// Whether one of the laptop's baselines, or of its released updates, expects this of the check by
// this deadline.
pub spec fn is_demanded(
  definition: Definition,
  laptop: Laptop,
  check: Check,
  now: Moment,
  expected: Expectation,
  due: Moment,
) -> Bool {
  by_baseline = any baseline in definition.baselines {
    is_for(baseline.groups, laptop)
      and baseline.due == due
      and any rule in baseline.rules { rule.check == check.id and rule.expected == expected }
  }

  by_update = any update in definition.updates {
    is_for(update.groups, laptop)
      and update.due == due
      and update.released <= now
      and update.check == check.id
      and expected is :min_version(version)
      and version == update.version
  }

  by_baseline or by_update
}

// Whether one of the laptop's baselines, or of its released updates, names the check.
pub spec fn is_applicable(
  definition: Definition,
  laptop: Laptop,
  check: Check,
  now: Moment,
) -> Bool {
  by_baseline = any baseline in definition.baselines {
    is_for(baseline.groups, laptop) and any rule in baseline.rules { rule.check == check.id }
  }

  by_update = any update in definition.updates {
    is_for(update.groups, laptop) and update.released <= now and update.check == check.id
  }

  by_baseline or by_update
}

// Whether something from the moment `since` is within every age limit on this check and laptop.
pub spec fn is_recent(
  definition: Definition,
  laptop: Laptop,
  check: Check,
  since: Moment,
  now: Moment,
) -> Bool {
  now < since + 1h * check.max_age_hours and every baseline in definition.baselines {
    if is_for(baseline.groups, laptop) and baseline.max_age_hours is some(hours) {
      now < since + 1h * hours
    }
  }
}

pub spec fn is_exception_for(exception: Exception, laptop: Laptop, check: Check) -> Bool {
  exception.laptop == laptop.id and exception.check == check.id
}

pub spec fn reported_value(laptop: Laptop, check: Check) -> Value? {
  if laptop.report is some(report) and report.facts.get(check.id) is some(fact) {
    check.kind.read(fact.value)
  } else {
    none
  }
}

pub spec fn has_fresh_report(
  definition: Definition,
  laptop: Laptop,
  check: Check,
  now: Moment,
) -> Bool {
  laptop.report is some(report)
    and report.reported_at <= now
    and is_recent(definition, laptop, check, report.reported_at, now)
}

pub spec fn has_fresh_value(
  definition: Definition,
  laptop: Laptop,
  check: Check,
  now: Moment,
) -> Bool {
  report = laptop.report else return false
  fact = report.facts.get(check.id) else return false
  observed_at = fact.observed_at else report.reported_at
  reported_value(laptop, check) is not none
    and observed_at <= report.reported_at <= now
    and is_recent(definition, laptop, check, observed_at, now)
}

// Whether the reported value breaks a demand that has this deadline.
pub spec fn breaks_demand(
  definition: Definition,
  laptop: Laptop,
  check: Check,
  now: Moment,
  due: Moment,
) -> Bool {
  reported_value(laptop, check) is some(value) and any expected: Expectation {
    is_demanded(definition, laptop, check, now, expected, due) and not meets(value, expected)
  }
}

// Whether a fresh value meets every demand.
pub spec fn is_satisfied(
  definition: Definition,
  laptop: Laptop,
  check: Check,
  now: Moment,
) -> Bool {
  has_fresh_value(definition, laptop, check, now)
    and every due: Moment { not breaks_demand(definition, laptop, check, now, due) }
}

// Whether the exception is within its dates, and the report meets each of its safeguards.
pub spec fn is_in_force(
  definition: Definition,
  laptop: Laptop,
  exception: Exception,
  now: Moment,
) -> Bool {
  exception.starts <= now < exception.expires and every safeguard in exception.safeguards {
    definition.check_named(safeguard.check) is some(check)
      and reported_value(laptop, check) is some(value)
      and meets(value, safeguard.expected)
  }
}

pub spec fn has_fresh_safeguards(
  definition: Definition,
  laptop: Laptop,
  exception: Exception,
  now: Moment,
) -> Bool {
  every safeguard in exception.safeguards {
    definition.check_named(safeguard.check) is some(check)
      and has_fresh_value(definition, laptop, check, now)
  }
}

// Whether an exception is in force, on the word of a fresh report.
pub spec fn is_excused(definition: Definition, laptop: Laptop, check: Check, now: Moment) -> Bool {
  has_fresh_report(definition, laptop, check, now) and any exception in definition.exceptions {
    is_exception_for(exception, laptop, check)
      and is_in_force(definition, laptop, exception, now)
      and has_fresh_safeguards(definition, laptop, exception, now)
  }
}

// Whether the laptop has missed a deadline on this check, with no exception in force.
pub spec fn has_missed(
  definition: Definition,
  laptop: Laptop,
  check: Check,
  now: Moment,
  due: Moment,
) -> Bool {
  due <= now
    and breaks_demand(definition, laptop, check, now, due)
    and not any exception in definition.exceptions {
      is_exception_for(exception, laptop, check) and is_in_force(definition, laptop, exception, now)
    }
}
