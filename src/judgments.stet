// Judges a laptop with its record, and makes its next one.
import ./assessments { Assessment, assess }
import ./definitions { Check, Update }
import ./evidence { gather }
import ./findings { Finding, judge }
import ./laptops { Laptop, Name }
import ./policies { Policy }
import ./records { Grace, Memory, Mismatch, Record }
import ./slips { new_grace, worst_value_is_judged }
import ./terms {
  Inputs, Situation, has_cover, has_fresh_value, has_recorded_miss, is_below, is_outdated,
  reported_value,
}

pub data Judgment { assessment: Assessment, record: Record }

// A finding shows a grace only where it moves a date, so this works it out again.
fn grace_after(
  policy: Policy,
  check: Check,
  laptop: Laptop,
  now: Moment,
  record: Record?,
) -> Grace? {
  claim result
    == Situation { definition: policy.definition, laptop, record, check, now }.latest_grace()

  demands = policy.demands_on(check, laptop, now, record)
  reported = gather(policy, check, laptop)
  before = record?.checks.get(check.id)
  new_grace(check, demands, reported, before, now) else before?.grace
}

proof fn only_a_bad_value_begins_grace(situation: Situation) {
  claim situation.needs_change() or situation.latest_grace() == situation.kept_grace()
}

// Returns none if the check was judged by no value, which leaves what's kept as it was.
fn memory_after(
  policy: Policy,
  finding: Finding,
  laptop: Laptop,
  now: Moment,
  record: Record?,
) -> Memory? {
  spec definition = policy.definition
  spec inputs = Inputs { definition, laptop, record, now }
  claim every check in definition.checks {
    if judge(policy, check, laptop, now, record) == finding {
      inputs.on(check).is_remembered(result else inputs.on(check).memory())
    }
  } by {
    only_a_bad_value_begins_grace(inputs.on(check))
  }

  if finding.freshness is :unreadable { return none }
  value = try finding.reported
  if not finding.unmet.is_empty() {
    grace = grace_after(policy, policy.own_check(finding.check), laptop, now, record)
    return Memory { value, is_passing: false, grace }
  }

  before = record?.checks.get(finding.check)
  is_passing = finding.status is :passed or before?.is_passing == true
  Memory { value, is_passing, grace: before?.grace }
}

// A miss is never forgotten, as a laptop can go back to an older version.
fn missed_after(findings: [Finding], record: Record?) -> Set<Name> {
  claim every id: Name {
    result.has(id)
      == (has_recorded_miss(record, id)
        or any finding in findings { finding.missed_updates.has(id) })
  }

  var missed = record?.missed_updates else Set()
  missed.extend(findings.flat_map(finding => finding.missed_updates))
  missed
}

// A report from the future doesn't count, or it would shut out every real one until its date.
fn latest_report(laptop: Laptop, now: Moment, record: Record?) -> Moment? {
  if laptop.report is some(report) and report.reported_at <= now {
    report.reported_at
  } else {
    record?.reported_at
  }
}

pub fn assess_with_record(policy: Policy, laptop: Laptop, now: Moment, record: Record?) -> Judgment
    fails Mismatch {
  spec definition = policy.definition
  spec inputs = Inputs { definition, laptop, record, now }
  claim fails
    == (record is some(given)
      and (given.laptop != laptop.id or given.judged_at > now or is_outdated(laptop, given)))

  // So all that's proved of `assess` holds with a record too.
  claim if succeeds {
    identical(result.assessment, assess(policy, laptop, now, record))
  }

  claim if succeeds {
    result.record.laptop == laptop.id and result.record.judged_at == now
  }

  // The record has the date of its latest report that wasn't from the future, which never goes
  // back.
  claim if succeeds {
    result.record.reported_at
      == if laptop.report is some(report) and report.reported_at <= now {
        report.reported_at
      } else {
        record?.reported_at
      }
  }

  claim if succeeds and record?.reported_at is some(before) {
    result.record.reported_at is some(after) and after >= before
  }

  claim if succeeds {
    every check in definition.checks {
      if shows_overdue(result.assessment, check) { inputs.on(check).has_status(:overdue) }
    }
  }

  // Each check that applies is remembered, and all else that was kept stays as it was.
  claim if succeeds {
    every check in definition.checks {
      if inputs.on(check).applies() {
        inputs.on(check).is_remembered(result.record.checks.get(check.id))
      }
    }
  }

  claim if succeeds {
    every id: Name {
      identical(result.record.checks.get(id), record?.checks.get(id))
        or any check in definition.checks { check.id == id and inputs.on(check).applies() }
    }
  }

  // The record has just the updates that were missed, in this run or an earlier one.
  claim if succeeds {
    every id: Name {
      has_recorded_miss(result.record, id)
        == (has_recorded_miss(record, id) or any check in definition.checks {
          any update in definition.updates {
            update.id == id and inputs.on(check).misses_update(update)
          }
        })
    }
  }

  if record is some(given) { given.check_against(laptop, now) }

  assessment = assess(policy, laptop, now, record)
  var checks = record?.checks else Map()
  for at, finding in assessment.findings {
    spec done = assessment.findings[..at]

    invariant every id: Name {
      identical(checks.get(id), record?.checks.get(id)) or any found in done { found.check == id }
    }

    invariant every check in definition.checks {
      if any found in done { found.check == check.id } {
        inputs.on(check).is_remembered(checks.get(check.id))
      }
    }

    prove every found in done { found.check != finding.check }
    if memory_after(policy, finding, laptop, now, record) is some(memory) {
      checks[finding.check] = memory
    }
  }

  next = Record {
    laptop: laptop.id,
    judged_at: now,
    reported_at: latest_report(laptop, now, record),
    checks,
    missed_updates: missed_after(assessment.findings, record),
  }

  Judgment { assessment, record: next }
}

// A check that has blocked a laptop blocks it in the next run too, unless there's a fresh value or
// an exception in force. That run's record then does the same for the one after.
pub proof fn a_block_stays(
  policy: Policy,
  check: Check,
  laptop: Laptop,
  now: Moment,
  record: Record?,
  next_laptop: Laptop,
  later: Moment,
) {
  spec definition = policy.definition

  require definition.checks.has(check) and later >= now
  require every group in laptop.groups { next_laptop.groups.has(group) }
  require not has_fresh_value(definition, next_laptop, check, later)
  require not has_cover(definition, next_laptop, check, later)

  claim if assess_with_record(policy, laptop, now, record) returns first
      and shows_overdue(first.assessment, check)
      and assess(policy, next_laptop, later, first.record) returns next {
    next.standing is :blocked and shows_overdue(next, check)
  }

  if assess_with_record(policy, laptop, now, record) returns first
      and shows_overdue(first.assessment, check)
      and assess(policy, next_laptop, later, first.record) returns next {
    spec before = Situation { definition, laptop, record, check, now }
    spec after = Situation { ..before, laptop: next_laptop, record: first.record, now: later }
    prove before.has_status(:overdue)
    a_blocking_date_stays(before, after)
    prove every finding in next.findings {
      if finding.check == check.id {
        after.has_status(finding.status) and finding.status is :overdue
      }
    }
  }
}

spec fn shows_overdue(assessment: Assessment, check: Check) -> Bool {
  any finding in assessment.findings { finding.check == check.id and finding.status is :overdue }
}

proof fn a_blocking_date_stays(before: Situation, after: Situation) {
  require identical(after.definition, before.definition) and after.check == before.check
  require after.now >= before.now
  require every group in before.laptop.groups { after.laptop.groups.has(group) }
  require not after.has_fresh_value() and not after.has_cover(after.now)
  require before.is_remembered(after.memory())
  require every id: Name {
    if has_recorded_miss(before.record, id) { has_recorded_miss(after.record, id) }
  }

  require any due: Moment { before.is_blocked_by(due) }
  claim any due: Moment { after.is_blocked_by(due) }
  claim after.applies()

  spec grace = before.latest_grace()
  spec value = before.judged_value(grace)

  // The bad value was kept, and no new grace can begin, since the check hasn't passed since.
  prove after.kept_value() == value and after.latest_grace() == grace
  prove every due: Moment {
    if due <= before.now and before.would_break(grace, value, due) {
      after.would_break(grace, value, due)
    }
  }
}

// Once a run has seen a laptop miss an update, that date holds under any policy that still has the
// update, whatever replaces it there.
pub proof fn a_missed_update_stays(
  policy: Policy,
  check: Check,
  update: Update,
  laptop: Laptop,
  now: Moment,
  record: Record?,
  next_policy: Policy,
  next_laptop: Laptop,
  later: Moment,
) {
  spec definition = policy.definition
  spec next = next_policy.definition
  spec before = Situation { definition, laptop, record, check, now }

  require definition.checks.has(check) and definition.updates.has(update)
  require before.misses_update(update)
  require later >= now and next.checks.has(check) and next.updates.has(update)
  require is_below(update, next_laptop, check, reported_value(next_laptop, check))
  require not has_cover(next, next_laptop, check, later)

  claim if assess_with_record(policy, laptop, now, record) returns first
      and assess(next_policy, next_laptop, later, first.record) returns second {
    second.standing is :blocked
      and second.next_deadline is some(deadline)
      and deadline.at <= update.due
  }

  if assess_with_record(policy, laptop, now, record) returns first {
    spec after = Situation {
      definition: next,
      laptop: next_laptop,
      record: first.record,
      check,
      now: later,
    }

    prove has_recorded_miss(first.record, update.id)
    prove after.is_demanded(after.latest_grace(), :min_version(update.version), update.due)

    // A kept value may be judged in place of the report's, but only if it's due even earlier.
    worst_value_is_judged(after, after.reported_value())
    prove any due: Moment { due <= update.due and after.is_blocked_by(due) }
  }
}

// Once a run has taken in a report, an older one gets no standing and no record, under any policy.
pub proof fn an_older_report_changes_nothing(
  policy: Policy,
  laptop: Laptop,
  now: Moment,
  record: Record?,
  next_policy: Policy,
  next_laptop: Laptop,
  later: Moment,
) {
  require laptop.report is some(report)
    and next_laptop.report is some(older)
    and older.reported_at < report.reported_at <= now

  claim if assess_with_record(policy, laptop, now, record) returns first {
    not (assess_with_record(next_policy, next_laptop, later, first.record) returns _)
  }
}

// Whatever the policy and the report, a grace stays just as it was, unless a new one begins now and
// 30 days have passed since it began.
pub proof fn a_grace_stays(policy: Policy, laptop: Laptop, now: Moment, record: Record, id: Name) {
  claim if assess_with_record(policy, laptop, now, record) returns next
      and record.checks.get(id)?.grace is some(before) {
    next.record.checks.get(id)?.grace is some(after)
      and (after == before or (after.began == now and now - before.began >= 720h))
  }
}
