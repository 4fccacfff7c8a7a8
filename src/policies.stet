// A valid policy, and what it asks of each laptop.
import json
import ./definitions {
  Baseline, Check, Definition, Exception, Groups, Hours, Problem, Rule, Update,
}
import ./laptops { Laptop, Name }
import ./records { Grace }
import ./terms { is_applicable, is_demanded, is_exception_for, is_for, is_in_baseline, is_recent }
import ./values { Expectation }

// One thing that's asked of some laptops. Each demand keeps its own deadline, so adding one can't
// loosen or postpone another, unless it's an update that replaces it.
pub data Demand {
  source: Name,  // This is the id of the baseline or the update.
  check: Name,
  groups: Groups?,
  expected: Expectation,
  released: Moment?,  // An update asks nothing before this.
  replaced: Moment?,  // This is the first release of an update that replaces it.
  due: Moment,
}

internal fn Demand.is_rule(self) -> Bool { @released is none }

internal fn Demand.is_replaced(self, now: Moment) -> Bool {
  @replaced is some(replaced) and replaced <= now
}

// Grace moves a baseline's date, and never an update's.
internal fn Demand.due_with(self, grace: Grace?) -> Moment {
  if grace is some(given) and @is_rule() { max(@due, given.ends) } else { @due }
}

pub type Policy {
  pub readonly definition: Definition,
  demands_by_check: Map<Name, List<Demand>>,
  exceptions_by_laptop: Map<Name, List<Exception>>,
}
  claim @definition.has_unique_checks()
  claim @definition.lists_all_names()
  claim every id: Name, demand: Demand {
    is_filed(@demands_by_check, id, demand)
      == (demand.check == id and is_listed(@definition, demand))
  }
  claim every id: Name, exception: Exception {
    is_filed(@exceptions_by_laptop, id, exception)
      == (exception.laptop == id and @definition.exceptions.has(exception))
  }

spec fn is_filed<T: Equal>(index: Map<Name, List<T>>, id: Name, item: T) -> Bool {
  index.get(id) is some(items) and items.has(item)
}

spec fn is_listed(definition: Definition, demand: Demand) -> Bool {
  (any baseline in definition.baselines {
    any rule in baseline.rules { demand == demand_of_rule(baseline, rule) }
  })
    or any update in definition.updates {
      demand == demand_of_update(update, replacement_times(definition.updates))
    }
}

pub fn Policy.new(take definition: Definition) -> Policy fails Problem {
  claim if succeeds { identical(result.definition, old definition) }

  definition.validate()
  demands_by_check = all_demands(definition).group_by(demand => demand.check)
  exceptions_by_laptop = definition.exceptions.group_by(exception => exception.laptop)
  Policy { definition, demands_by_check, exceptions_by_laptop }
}

pub fn Policy.from_json(source: [u8]) -> Policy fails json.Error | Problem {
  Policy(json.decode_strict<Definition>(source))
}

fn demand_of_rule(baseline: Baseline, rule: Rule) -> Demand {
  Demand {
    source: baseline.id,
    check: rule.check,
    groups: baseline.groups,
    expected: rule.expected,
    released: none,
    replaced: none,
    due: baseline.due,
  }
}

// For each update that's replaced, the first release of one that replaces it.
fn replacement_times(updates: [Update]) -> Map<Name, Moment> {
  var times = Map<Name, Moment>()
  for update in updates {
    for id in update.replaces {
      times[id] = min(times.get(id) else update.released, update.released)
    }
  }

  times
}

fn demand_of_update(update: Update, replaced_at: Map<Name, Moment>) -> Demand {
  Demand {
    source: update.id,
    check: update.check,
    groups: update.groups,
    expected: update.rule().expected,
    released: update.released,
    replaced: replaced_at.get(update.id),
    due: update.due,
  }
}

fn demands_of_baseline(baseline: Baseline) -> List<Demand> {
  claim every demand: Demand {
    result.has(demand) == any rule in baseline.rules { demand == demand_of_rule(baseline, rule) }
  }

  baseline.rules.map(rule => demand_of_rule(baseline, rule))
}

fn all_demands(definition: Definition) -> List<Demand> {
  claim every demand: Demand { result.has(demand) == is_listed(definition, demand) }

  replaced_at = replacement_times(definition.updates)
  definition.baselines.flat_map(demands_of_baseline)
    + definition.updates.map(update => demand_of_update(update, replaced_at))
}

fn is_in(laptop: Laptop, groups: Groups?) -> Bool {
  claim result == is_for(groups, laptop)

  named = groups else return true
  named.any(group => laptop.groups.has(group))
}

fn Demand.applies(self, laptop: Laptop, now: Moment) -> Bool {
  if @released is some(released) and now < released { return false }

  // One that was already overdue when it was replaced stays, or its deadline would start again.
  if @replaced is some(replaced) and replaced <= min(now, @due) { return false }
  is_in(laptop, @groups)
}

// Whether these are just the demands on the check, with the dates that any grace gives them.
pub spec fn are_demands(
  demands: [Demand],
  definition: Definition,
  laptop: Laptop,
  check: Check,
  now: Moment,
) -> Bool {
  every grace: Grace?, expected: Expectation, due: Moment {
    is_demanded(definition, laptop, check, now, grace, expected, due) == (any demand in demands {
      demand.expected == expected and demand.due_with(grace) == due
    })
      and is_in_baseline(definition, laptop, check, grace, expected, due) == any demand in demands {
        demand.is_rule() and demand.expected == expected and demand.due_with(grace) == due
      }
  }
}

// The check applies to the laptop if there are any.
internal fn Policy.demands_on(self, check: Check, laptop: Laptop, now: Moment) -> List<Demand> {
  claim result.is_empty() == not is_applicable(@definition, laptop, check, now)
  claim are_demands(result, @definition, laptop, check, now)

  prove every baseline in @definition.baselines {
    every rule in baseline.rules {
      is_filed(@demands_by_check, rule.check, demand_of_rule(baseline, rule))
    }
  }

  spec replaced_at = replacement_times(@definition.updates)
  prove every update in @definition.updates {
    is_filed(@demands_by_check, update.check, demand_of_update(update, replaced_at))
  }

  demands = @demands_by_check.get(check.id) else return []
  demands.filter(demand => demand.applies(laptop, now))
}

// These include the ones that have expired or haven't started.
internal fn Policy.exceptions_for(self, check: Check, laptop: Laptop) -> List<Exception> {
  claim every exception: Exception {
    result.has(exception)
      == (@definition.exceptions.has(exception) and is_exception_for(exception, laptop, check))
  }

  exceptions = @exceptions_by_laptop.get(laptop.id) else return []
  exceptions.filter(exception => exception.check == check.id)
}

// Returns none if the policy has no such check.
pub fn Policy.check(self, id: Str) -> read Check? {
  claim never panics
  claim (result is not none) == any check in @definition.checks { check.id == id }
  claim if result is some(check) { check.id == id and @definition.checks.has(check) }

  @definition.check_named(id)
}

// Looks up an id that the policy itself gave.
internal fn Policy.own_check(self, id: Str) -> read Check {
  @check(id) else panic("a valid policy names only its own checks")
}

// The shortest of the check's own age limit and those of the laptop's baselines.
internal fn Policy.max_age(self, check: Check, laptop: Laptop) -> Duration {
  claim every since: Moment, now: Moment {
    (now < since + result) == is_recent(@definition, laptop, check, since, now)
  }

  var hours: Hours = check.max_age_hours
  for at, baseline in @definition.baselines {
    invariant hours <= check.max_age_hours
    invariant every done in @definition.baselines[..at] {
      if is_for(done.groups, laptop) and done.max_age_hours is some(limit) { hours <= limit }
    }

    invariant hours == check.max_age_hours or any done in @definition.baselines[..at] {
      is_for(done.groups, laptop) and done.max_age_hours == hours
    }

    if baseline.max_age_hours is some(limit) and is_in(laptop, baseline.groups) {
      hours = min(hours, limit)
    }
  }

  1h * hours
}
