// A valid policy, and what it asks of each laptop.
import json
import ./definitions {
  Baseline, Check, Definition, Exception, Groups, Hours, Problem, Rule, Update,
  are_replacements_valid,
}
import ./laptops { Laptop, Name }
import ./records { Grace, Record }
import ./terms {
  Situation, is_asked_for, is_below, is_exception_for, is_for, is_recent, is_replaced,
}
import ./values { Expectation, Value }

// One thing that's asked of some laptops. Each demand keeps its own deadline, so adding one can't
// loosen or postpone another, unless it's an update that replaces it.
pub data Demand {
  source: Name,  // This is the id of the baseline or the update.
  check: Name,
  groups: Groups?,
  expected: Expectation,
  released: Moment?,  // An update asks nothing before this.
  replaced: Moment?,  // This is the first release of an update that replaces it.
  due: Moment,
}

internal fn Demand.is_rule(self) -> Bool { @released is none }

internal fn Demand.is_replaced(self, now: Moment) -> Bool {
  @replaced is some(replaced) and replaced <= now
}

// Whether this is an update that's due, and the value is below it.
internal fn Demand.is_missed_update(self, value: read Value?, now: Moment) -> Bool {
  not @is_rule() and @due <= now and value is some(given) and not @expected.is_met_by(given)
}

// Grace moves a baseline's date, and never an update's.
internal fn Demand.due_with(self, grace: Grace?) -> Moment {
  if grace is some(given) and @is_rule() { max(@due, given.ends) } else { @due }
}

pub type Policy {
  pub readonly definition: Definition,
  demands_by_check: Map<Name, List<Demand>>,
  exceptions_by_laptop: Map<Name, List<Exception>>,
}
  claim @definition.has_unique_checks()
  claim @definition.lists_all_names()
  claim are_replacements_valid(@definition.updates)
  claim every id: Name, demand: Demand {
    is_filed(@demands_by_check, id, demand)
      == (demand.check == id and is_listed(@definition, demand))
  }
  claim every id: Name, exception: Exception {
    is_filed(@exceptions_by_laptop, id, exception)
      == (exception.laptop == id and @definition.exceptions.has(exception))
  }

spec fn is_filed<T: Equal>(index: Map<Name, List<T>>, id: Name, item: T) -> Bool {
  index.get(id) is some(items) and items.has(item)
}

spec fn is_listed(definition: Definition, demand: Demand) -> Bool {
  (any baseline in definition.baselines {
    any rule in baseline.rules { demand == demand_of_rule(baseline, rule) }
  })
    or any update in definition.updates {
      demand == demand_of_update(update, first_replacement(definition.updates, update.id))
    }
}

pub fn Policy.new(take definition: Definition) -> Policy fails Problem {
  claim if succeeds { identical(result.definition, old definition) }

  definition.validate()
  demands_by_check = all_demands(definition).group_by(demand => demand.check)
  exceptions_by_laptop = definition.exceptions.group_by(exception => exception.laptop)
  Policy { definition, demands_by_check, exceptions_by_laptop }
}

pub fn Policy.from_json(source: [u8]) -> Policy fails json.Error | Problem {
  Policy(json.decode_strict<Definition>(source))
}

fn demand_of_rule(baseline: Baseline, rule: Rule) -> Demand {
  Demand {
    source: baseline.id,
    check: rule.check,
    groups: baseline.groups,
    expected: rule.expected,
    released: none,
    replaced: none,
    due: baseline.due,
  }
}

// The first release of an update that replaces this id.
spec fn first_replacement(updates: [Update], id: Name) -> Moment? {
  claim every moment: Moment {
    (result is some(first) and first <= moment) == is_replaced(updates, id, moment)
  }

  last = updates.last() else return none
  before = first_replacement(updates[..updates.size - 1], id)
  if last.replaces.has(id) { min(before else last.released, last.released) } else { before }
}

fn replacement_times(updates: [Update]) -> Map<Name, Moment> {
  claim every id: Name { result.get(id) == first_replacement(updates, id) }

  var times = Map<Name, Moment>()
  for at, update in updates {
    // The claim holds of the updates so far. The inner loop extends it an id at a time.
    invariant every id: Name { times.get(id) == first_replacement(updates[..at], id) }

    for done, id in update.replaces {
      invariant every other: Name {
        before = first_replacement(updates[..at], other)
        times.get(other)
          == if update.replaces[..done].has(other) {
            min(before else update.released, update.released)
          } else {
            before
          }
      }

      times[id] = min(times.get(id) else update.released, update.released)
    }
  }

  times
}

fn demand_of_update(update: Update, replaced: Moment?) -> Demand {
  Demand {
    source: update.id,
    check: update.check,
    groups: update.groups,
    expected: update.rule().expected,
    released: update.released,
    replaced,
    due: update.due,
  }
}

fn demands_of_baseline(baseline: Baseline) -> List<Demand> {
  claim every demand: Demand {
    result.has(demand) == any rule in baseline.rules { demand == demand_of_rule(baseline, rule) }
  }

  baseline.rules.map(rule => demand_of_rule(baseline, rule))
}

fn all_demands(definition: Definition) -> List<Demand> {
  claim every demand: Demand { result.has(demand) == is_listed(definition, demand) }

  replaced_at = replacement_times(definition.updates)
  definition.baselines.flat_map(demands_of_baseline)
    + definition.updates.map(update => demand_of_update(update, replaced_at.get(update.id)))
}

fn is_in(laptop: Laptop, groups: Groups?) -> Bool {
  claim result == is_for(groups, laptop)

  named = groups else return true
  named.any(group => laptop.groups.has(group))
}

fn Demand.applies(self, laptop: Laptop, now: Moment, record: Record?) -> Bool {
  if @released is some(released) and now < released { return false }

  // One that was already overdue when it was replaced stays, or its deadline would start again. The
  // policy's dates don't show when a replacement was added, so one that was seen missed stays too.
  if @replaced is some(replaced) and replaced <= min(now, @due) {
    if record?.missed_updates.has(@source) != true { return false }
  }

  is_in(laptop, @groups)
}

// Whether these are just the demands on the check, with the dates that any grace gives them.
pub spec fn are_demands(demands: [Demand], situation: Situation) -> Bool {
  every grace: Grace?, expected: Expectation, due: Moment {
    situation.is_demanded(grace, expected, due) == (any demand in demands {
      demand.expected == expected and demand.due_with(grace) == due
    })
      and situation.is_in_baseline(grace, expected, due) == any demand in demands {
        demand.is_rule() and demand.expected == expected and demand.due_with(grace) == due
      }
  }
}

// Whether an update that's released and isn't replaced stands for this one. It may be the same one.
spec fn has_successor(definition: Definition, update: Update, laptop: Laptop, now: Moment) -> Bool {
  any newest in definition.updates {
    newest.check == update.check
      and is_for(newest.groups, laptop) == is_for(update.groups, laptop)
      and newest.released <= now
      and not is_replaced(definition.updates, newest.id, now)
  }
}

// Each replacement is released later than what it replaces, so following them comes to an end.
proof fn a_successor_stands(definition: Definition, update: Update, laptop: Laptop, now: Moment) {
  require are_replacements_valid(definition.updates)
  require definition.updates.has(update) and update.released <= now
  claim has_successor(definition, update, laptop, now)
  decreases (now - update.released).micros()

  newer = definition.updates.first_where(other => {
    other.replaces.has(update.id) and other.released <= now
  }) else return

  prove newer.may_replace(update)
  a_successor_stands(definition, newer, laptop, now)
}

// The check applies to the laptop if there are any.
internal fn Policy.demands_on(
  self,
  check: Check,
  laptop: Laptop,
  now: Moment,
  record: Record? = none,
) -> List<Demand> {
  spec situation = Situation { definition: @definition, laptop, record, check, now }
  claim result.is_empty() == not situation.applies()
  claim are_demands(result, situation)
  claim every id: Name, value: Value? {
    (any demand in result { demand.source == id and demand.is_missed_update(value, now) })
      == any update in @definition.updates {
        update.id == id
          and update.due <= now
          and is_asked_for(@definition, record, update, now)
          and is_below(update, laptop, check, value)
      }
  }

  prove every baseline in @definition.baselines {
    every rule in baseline.rules {
      is_filed(@demands_by_check, rule.check, demand_of_rule(baseline, rule))
    }
  }

  prove every update in @definition.updates {
    replaced = first_replacement(@definition.updates, update.id)
    demand = demand_of_update(update, replaced)
    is_filed(@demands_by_check, update.check, demand)
      and demand.applies(laptop, now, record)
        == (is_for(update.groups, laptop) and is_asked_for(@definition, record, update, now))
  }

  prove every update in @definition.updates {
    if update.released <= now { has_successor(@definition, update, laptop, now) }
  } by {
    if update.released <= now { a_successor_stands(@definition, update, laptop, now) }
  }

  demands = @demands_by_check.get(check.id) else return []
  applying = demands.filter(demand => demand.applies(laptop, now, record))
  prove every demand in applying {
    every grace: Grace? {
      due = demand.due_with(grace)
      situation.is_demanded(grace, demand.expected, due)
        and if demand.is_rule() { situation.is_in_baseline(grace, demand.expected, due) }
    }
  }

  prove every grace: Grace?, expected: Expectation, due: Moment {
    if situation.is_in_baseline(grace, expected, due) {
      any demand in applying {
        demand.is_rule() and demand.expected == expected and demand.due_with(grace) == due
      }
    }
  }

  prove every grace: Grace?, expected: Expectation, due: Moment {
    if situation.is_demanded(grace, expected, due) {
      any demand in applying {
        demand.expected == expected and demand.due_with(grace) == due
      }
    }
  }

  applying
}

// These include the ones that have expired or haven't started.
internal fn Policy.exceptions_for(self, check: Check, laptop: Laptop) -> List<Exception> {
  claim every exception: Exception {
    result.has(exception)
      == (@definition.exceptions.has(exception) and is_exception_for(exception, laptop, check))
  }

  exceptions = @exceptions_by_laptop.get(laptop.id) else return []
  exceptions.filter(exception => exception.check == check.id)
}

// Returns none if the policy has no such check.
pub fn Policy.check(self, id: Str) -> read Check? {
  claim never panics
  claim (result is not none) == any check in @definition.checks { check.id == id }
  claim if result is some(check) { check.id == id and @definition.checks.has(check) }

  @definition.check_named(id)
}

// Looks up an id that the policy itself gave.
internal fn Policy.own_check(self, id: Str) -> read Check {
  @check(id) else panic("a valid policy names only its own checks")
}

// The shortest of the check's own age limit and those of the laptop's baselines.
internal fn Policy.max_age(self, check: Check, laptop: Laptop) -> Duration {
  claim every since: Moment, now: Moment {
    (now < since + result) == is_recent(@definition, laptop, check, since, now)
  }

  var hours: Hours = check.max_age_hours
  for at, baseline in @definition.baselines {
    invariant hours <= check.max_age_hours
    invariant every done in @definition.baselines[..at] {
      if is_for(done.groups, laptop) and done.max_age_hours is some(limit) { hours <= limit }
    }

    invariant hours == check.max_age_hours or any done in @definition.baselines[..at] {
      is_for(done.groups, laptop) and done.max_age_hours == hours
    }

    if baseline.max_age_hours is some(limit) and is_in(laptop, baseline.groups) {
      hours = min(hours, limit)
    }
  }

  1h * hours
}
