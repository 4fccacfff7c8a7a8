// The terms that the claims are written in. They speak of a policy, a report and a record just as
// those were given, and are kept apart from the code that they judge. They call only `Kind.read`
// and `check_named`, whose own claims say just what those return.
//
// Each of these words has one meaning here:
// - A demand is what a baseline's rule or an update expects of a check, by a deadline.
// - A miss is being below an update once it's due, exception or not. A record keeps misses.
// - A grace is the extra time that a check gets after a slip. The status `in_grace` is wider, and
//   its term is `has_time_left`.
// - Cover is what an exception gives a check.
import json
import ./definitions { Check, Definition, Exception, Groups, Rule, Update }
import ./findings { Status }
import ./laptops { Laptop, Name }
import ./records { Grace, Memory, Record }
import ./values { Expectation, Kind, Value }

// ---- What the terms are about ----

// All that a laptop is judged from.
pub spec data Inputs { definition: Definition, laptop: Laptop, record: Record?, now: Moment }

// The same, for one of its checks.
pub spec data Situation {
  definition: Definition,
  laptop: Laptop,
  record: Record?,
  check: Check,
  now: Moment,
}

pub spec fn Inputs.on(self, check: Check) -> Situation {
  Situation { definition: @definition, laptop: @laptop, record: @record, check, now: @now }
}

// ---- Values ----

// Whether the text is whole numbers with dots between them.
pub spec fn is_version(text: Str) -> Bool {
  every digits in text.parts('.') { digits.parse_digits(10) is not none }
}

// The number at this position of a version, or 0 if the version is shorter.
pub spec fn version_part(text: Str, position: Int) -> Int {
  claim result >= 0

  if text.parts('.').get(position) is some(digits) { value_of_digits(digits, 10) } else { 0 }
}

// Whether the first number in which the versions differ is lower in `text`.
pub spec fn is_older(text: Str, other: Str) -> Bool {
  any at: Int {
    version_part(text, at) < version_part(other, at)
      and every i in 0..at { version_part(text, i) == version_part(other, i) }
  }
}

pub spec fn is_readable_as(kind: Kind, reported: json.Tree) -> Bool {
  match kind {
    :flag => reported is :bool(_)
    :number => reported.as_int() is not none
    :choice => reported is :text(_)
    :version => reported is :text(text) and is_version(text)
  }
}

// Whether the value is of this kind, and is just what was reported.
pub spec fn is_read_as(kind: Kind, reported: json.Tree, value: Value) -> Bool {
  match value {
    :flag(flag) => kind is :flag and reported is :bool(given) and given == flag
    :number(number) => kind is :number and reported.as_int() == number
    :choice(choice) => kind is :choice and reported is :text(text) and text == choice
    :version(version) => kind is :version and reported is :text(text) and text == version.spelling
  }
}

pub spec fn meets(value: Value, expected: Expectation) -> Bool {
  match (value, expected) {
    (:flag(flag), :equals(wanted)) => flag == wanted
    (:number(number), :at_least(low)) => low <= number
    (:number(number), :at_most(high)) => number <= high
    (:number(number), :between(low, high)) => low <= number and number <= high
    (:choice(choice), :one_of(allowed)) => any option in allowed { option == choice }
    (:version(version), :min_version(oldest)) => not is_older(version.spelling, oldest.spelling)
    else => false
  }
}

// ---- What the policy demands ----

pub spec fn is_for(groups: Groups?, laptop: Laptop) -> Bool {
  match groups {
    some(named) => any group in named { laptop.groups.has(group) }
    none => true
  }
}

// Whether one of the laptop's baselines, or of its released updates, names the check.
pub spec fn Situation.applies(self) -> Bool {
  by_baseline = any baseline in @definition.baselines {
    is_for(baseline.groups, @laptop) and any rule in baseline.rules { rule.check == @check.id }
  }

  by_update = any update in @definition.updates {
    is_for(update.groups, @laptop) and update.released <= @now and update.check == @check.id
  }

  by_baseline or by_update
}

// Whether the policy lists all of the laptop's groups, and some check applies to it.
pub spec fn Inputs.is_in_scope(self) -> Bool {
  opaque
  @laptop.groups.all(group => @definition.groups.has(group))
    and any check in @definition.checks { @on(check).applies() }
}

// The later of a baseline's own date and the end of the grace.
pub spec fn moved(due: Moment, grace: Grace?) -> Moment {
  if grace is some(given) and given.ends > due { given.ends } else { due }
}

// Whether one of the laptop's baselines expects this of the check by this deadline.
pub spec fn Situation.is_in_baseline(
  self,
  grace: Grace?,
  expected: Expectation,
  due: Moment,
) -> Bool {
  any baseline in @definition.baselines {
    is_for(baseline.groups, @laptop)
      and due == moved(baseline.due, grace)
      and any rule in baseline.rules { rule.check == @check.id and rule.expected == expected }
  }
}

// Whether an update that replaces this id has been released by this moment.
pub spec fn is_replaced(updates: [Update], id: Name, moment: Moment) -> Bool {
  any newer in updates { newer.replaces.has(id) and newer.released <= moment }
}

// Whether the update is released, and isn't replaced, was overdue before it was, or was missed.
pub spec fn is_asked_for(
  definition: Definition,
  record: Record?,
  update: Update,
  now: Moment,
) -> Bool {
  is_replaced_in_time = is_replaced(definition.updates, update.id, now)
    and is_replaced(definition.updates, update.id, update.due)
  update.released <= now and (not is_replaced_in_time or has_recorded_miss(record, update.id))
}

// Whether one of the laptop's baselines, or of its updates that are asked for, expects this of the
// check by this deadline.
pub spec fn Situation.is_demanded(self, grace: Grace?, expected: Expectation, due: Moment) -> Bool {
  by_baseline = @is_in_baseline(grace, expected, due)
  by_update = any update in @definition.updates {
    is_for(update.groups, @laptop)
      and update.due == due
      and is_asked_for(@definition, @record, update, @now)
      and update.check == @check.id
      and expected is :min_version(version)
      and version == update.version
  }

  by_baseline or by_update
}

// Whether there's a value, and it breaks a demand that has this deadline.
pub spec fn Situation.would_break(self, grace: Grace?, candidate: Value?, due: Moment) -> Bool {
  candidate is some(value) and any expected: Expectation {
    @is_demanded(grace, expected, due) and not meets(value, expected)
  }
}

// Whether this is the earliest deadline of the demands that the value breaks, if it breaks any.
pub spec fn Situation.is_first_broken(
  self,
  grace: Grace?,
  candidate: Value?,
  first: Moment?,
) -> Bool {
  (if first is some(due) { @would_break(grace, candidate, due) }) and every due: Moment {
    if @would_break(grace, candidate, due) { first is some(at) and at <= due }
  }
}

// Whether this value would meet every demand on the check.
pub spec fn Situation.meets_demands(self, value: Value) -> Bool {
  opaque
  every expected: Expectation, due: Moment {
    if @is_demanded(none, expected, due) { meets(value, expected) }
  }
}

// Whether just the values that meet every demand meet `target`. With none, that's no value at all.
pub spec fn Situation.is_target(self, target: Expectation?) -> Bool {
  opaque
  every value: Value {
    (target is some(expected) and meets(value, expected)) == @meets_demands(value)
  }
}

// ---- What the report says ----

pub spec fn reported_value(laptop: Laptop, check: Check) -> Value? {
  if laptop.report is some(report) and report.facts.get(check.id) is some(fact) {
    check.kind.read(fact.value)
  } else {
    none
  }
}

// Whether something from the moment `since` is within every age limit on this check and laptop.
pub spec fn is_recent(
  definition: Definition,
  laptop: Laptop,
  check: Check,
  since: Moment,
  now: Moment,
) -> Bool {
  now < since + 1h * check.max_age_hours and every baseline in definition.baselines {
    if is_for(baseline.groups, laptop) and baseline.max_age_hours is some(hours) {
      now < since + 1h * hours
    }
  }
}

pub spec fn has_fresh_report(
  definition: Definition,
  laptop: Laptop,
  check: Check,
  now: Moment,
) -> Bool {
  laptop.report is some(report)
    and report.reported_at <= now
    and is_recent(definition, laptop, check, report.reported_at, now)
}

pub spec fn has_fresh_value(
  definition: Definition,
  laptop: Laptop,
  check: Check,
  now: Moment,
) -> Bool {
  report = laptop.report else return false
  fact = report.facts.get(check.id) else return false
  observed_at = fact.observed_at else report.reported_at
  reported_value(laptop, check) is not none
    and observed_at <= report.reported_at <= now
    and is_recent(definition, laptop, check, observed_at, now)
}

// The terms above take no record, as it has no say in them. These two are just shorter to write.
pub spec fn Situation.reported_value(self) -> Value? { reported_value(@laptop, @check) }

pub spec fn Situation.has_fresh_value(self) -> Bool {
  has_fresh_value(@definition, @laptop, @check, @now)
}

// ---- Exceptions ----

pub spec fn is_exception_for(exception: Exception, laptop: Laptop, check: Check) -> Bool {
  exception.laptop == laptop.id and exception.check == check.id
}

// Whether the exception is within its dates, and the report meets each of its safeguards.
pub spec fn is_in_force(
  definition: Definition,
  laptop: Laptop,
  exception: Exception,
  now: Moment,
) -> Bool {
  exception.starts <= now < exception.expires and every safeguard in exception.safeguards {
    definition.check_named(safeguard.check) is some(check)
      and reported_value(laptop, check) is some(value)
      and meets(value, safeguard.expected)
  }
}

pub spec fn has_fresh_safeguards(
  definition: Definition,
  laptop: Laptop,
  exception: Exception,
  now: Moment,
) -> Bool {
  every safeguard in exception.safeguards {
    definition.check_named(safeguard.check) is some(check)
      and has_fresh_value(definition, laptop, check, now)
  }
}

// Whether an exception is in force, on the word of a fresh report.
pub spec fn is_excused(definition: Definition, laptop: Laptop, check: Check, now: Moment) -> Bool {
  has_fresh_report(definition, laptop, check, now) and any exception in definition.exceptions {
    is_exception_for(exception, laptop, check)
      and is_in_force(definition, laptop, exception, now)
      and has_fresh_safeguards(definition, laptop, exception, now)
  }
}

// Whether any of the laptop's exceptions for this check is in force, however old the report is.
pub spec fn has_cover(definition: Definition, laptop: Laptop, check: Check, now: Moment) -> Bool {
  any exception in definition.exceptions {
    is_exception_for(exception, laptop, check) and is_in_force(definition, laptop, exception, now)
  }
}

// Whether the laptop has an exception with this id for the check, which hasn't expired, and which
// has started or takes over from others with no gap.
pub spec fn could_cover(
  definition: Definition,
  laptop: Laptop,
  check: Check,
  now: Moment,
  id: Str,
) -> Bool {
  opaque
  any exception in definition.exceptions {
    exception.id == id
      and is_exception_for(exception, laptop, check)
      and now < exception.expires
      and every moment: Moment {
        if now <= moment < exception.starts { has_cover(definition, laptop, check, moment) }
      }
  }
}

// Whether this is one of the laptop's exceptions, in force for a check that applies and isn't met.
pub spec fn Inputs.relies_on(self, exception: Exception) -> Bool {
  is_in_force(@definition, @laptop, exception, @now) and any check in @definition.checks {
    is_exception_for(exception, @laptop, check)
      and @on(check).applies()
      and not @on(check).is_satisfied()
  }
}

// These two are just shorter to write.
pub spec fn Situation.is_excused(self) -> Bool { is_excused(@definition, @laptop, @check, @now) }

pub spec fn Situation.has_cover(self, moment: Moment) -> Bool {
  has_cover(@definition, @laptop, @check, moment)
}

// ---- What the record has kept ----

// Whether the laptop's report is dated before the latest that the record has taken in.
pub spec fn is_outdated(laptop: Laptop, record: Record) -> Bool {
  laptop.report is some(report)
    and record.reported_at is some(latest)
    and report.reported_at < latest
}

// Whether an earlier run saw the laptop miss the update with this id.
pub spec fn has_recorded_miss(record: Record?, id: Name) -> Bool {
  record is some(given) and given.missed_updates.has(id)
}

pub spec fn Situation.memory(self) -> Memory? { @record?.checks.get(@check.id) }

pub spec fn Situation.kept_value(self) -> Value? {
  if @memory() is some(memory) { @check.kind.read(memory.value) } else { none }
}

pub spec fn Situation.kept_grace(self) -> Grace? { @memory()?.grace }

// Whether the check has passed, and has had no bad value since.
pub spec fn Situation.was_passing(self) -> Bool { @memory() is some(memory) and memory.is_passing }

// ---- The value and the grace that a check is judged by ----

// Whether the report has no fresh value, and the kept one breaks something that's due before all
// that the report's own value breaks.
pub spec fn Situation.is_recalled(self, grace: Grace?) -> Bool {
  (kept, reported) = (@kept_value(), @reported_value())
  not @has_fresh_value() and any due: Moment {
    @would_break(grace, kept, due) and every own: Moment {
      if @would_break(grace, reported, own) { due < own }
    }
  }
}

pub spec fn Situation.judged_value(self, grace: Grace?) -> Value? {
  if @is_recalled(grace) { @kept_value() } else { @reported_value() }
}

// Whether the check's first bad value since it passed breaks a baseline that's due before `ends`,
// and no grace began in the last 30 days.
pub spec fn Situation.earns_grace(self, ends: Moment) -> Bool {
  earlier = @kept_grace()
  @was_passing()
    and (if earlier is some(grace) { @now - grace.began >= 720h })
    and @judged_value(earlier) is some(value)
    and any expected: Expectation, due: Moment {
      @is_in_baseline(earlier, expected, due) and due < ends and not meets(value, expected)
    }
}

// The grace that begins now, or else the one in the record.
pub spec fn Situation.latest_grace(self) -> Grace? {
  if @check.grace_hours is some(hours) and @earns_grace(@now + 1h * hours) {
    Grace { began: @now, ends: @now + 1h * hours }
  } else {
    @kept_grace()
  }
}

// Whether the judged value breaks a demand that has this deadline.
pub spec fn Situation.breaks_demand(self, due: Moment) -> Bool {
  grace = @latest_grace()
  value = @judged_value(grace)
  @would_break(grace, value, due)
}

// Whether the judged value breaks any demand, due or not.
pub spec fn Situation.needs_change(self) -> Bool {
  opaque
  any due: Moment { @breaks_demand(due) }
}

// Whether a value was reported and meets every demand, fresh or not.
pub spec fn Situation.has_good_value(self) -> Bool {
  @reported_value() is not none and not @needs_change()
}

// ---- A check's status and deadline ----

// Whether a fresh value meets every demand.
pub spec fn Situation.is_satisfied(self) -> Bool {
  @has_fresh_value() and every due: Moment { not @breaks_demand(due) }
}

// Whether a fresh value breaks a demand, but none whose deadline has come.
pub spec fn Situation.has_time_left(self) -> Bool {
  @has_fresh_value() and (any due: Moment { @breaks_demand(due) }) and every due: Moment {
    if @breaks_demand(due) { due > @now }
  }
}

// Whether the judged value breaks a demand whose deadline has come, with no exception in force.
pub spec fn Situation.is_blocked_by(self, due: Moment) -> Bool {
  due <= @now and @breaks_demand(due) and not @has_cover(@now)
}

// Whether the check is met, excused or has time left.
pub spec fn Situation.is_acceptable(self) -> Bool {
  opaque
  @is_satisfied() or @is_excused() or @has_time_left()
}

// Whether this is the status of a check that applies. Just one is.
pub spec fn Situation.has_status(self, status: Status) -> Bool {
  opaque
  is_met = @is_satisfied()
  is_let_off = @is_excused()
  has_time = @has_time_left()
  is_overdue = any due: Moment { @is_blocked_by(due) }
  match status {
    :passed => is_met
    :waived => is_let_off and not is_met
    :in_grace => has_time and not is_let_off
    :overdue => is_overdue
    :unknown => not (is_met or is_let_off or has_time or is_overdue)
  }
}

// Whether the check would be overdue at this moment, with today's demands and report.
pub spec fn Situation.is_overdue_at(self, moment: Moment) -> Bool {
  not @has_cover(moment) and any due: Moment { due <= moment and @breaks_demand(due) }
}

// Whether this is the deadline of a check that applies.
pub spec fn Situation.has_deadline(self, deadline: Moment?) -> Bool {
  opaque

  // If it's overdue, that's the first deadline that blocks it.
  if @is_overdue_at(@now) {
    return deadline is some(at) and @is_blocked_by(at) and every due: Moment {
      if @is_blocked_by(due) { at <= due }
    }
  }

  // Any other bad value has until the first moment at which it would be overdue.
  if any due: Moment { @breaks_demand(due) } {
    return deadline is some(at) and at > @now and @is_overdue_at(at) and every moment: Moment {
      if @now <= moment < at { not @is_overdue_at(moment) }
    }
  }

  // A value that isn't known, but is excused, has until no exception is in force.
  if @is_excused() and not @is_satisfied() {
    return deadline is some(at) and at > @now and not @has_cover(at) and every moment: Moment {
      if @now <= moment < at { @has_cover(moment) }
    }
  }

  deadline is none
}

// ---- What the next record holds ----

// Whether the update is for this laptop and check, and the value is below its version.
pub spec fn is_below(update: Update, laptop: Laptop, check: Check, candidate: Value?) -> Bool {
  is_for(update.groups, laptop)
    and update.check == check.id
    and candidate is some(value)
    and not meets(value, :min_version(update.version))
}

// Whether the judged value is below an update that's due and asked for, whatever the exceptions.
pub spec fn Situation.misses_update(self, update: Update) -> Bool {
  grace = @latest_grace()
  update.due <= @now
    and is_asked_for(@definition, @record, update, @now)
    and is_below(update, @laptop, @check, @judged_value(grace))
}

// Whether this is what the next record should hold for a check that applies.
pub spec fn Situation.is_remembered(self, next: Memory?) -> Bool {
  opaque
  grace = @latest_grace()
  value = @judged_value(grace) else return identical(next, @memory())
  next is some(memory)
    and @check.kind.read(memory.value) == value
    and memory.grace == grace
    and memory.is_passing == (@is_satisfied() or (@was_passing() and not @needs_change()))
}
