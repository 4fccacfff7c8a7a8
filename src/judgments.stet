// Judges a laptop with its record, and makes its next one.
import ./assessments { Assessment, assess }
import ./definitions { Check }
import ./evidence { gather }
import ./findings { Finding, judge }
import ./laptops { Laptop, Name }
import ./policies { Policy }
import ./records { Grace, Memory, Mismatch, Record }
import ./slips { new_grace }
import ./terms { Inputs, Situation, has_recorded_miss, is_outdated }

pub data Judgment { assessment: Assessment, record: Record }

// A finding shows a grace only where it moves a date, so this works it out again.
fn grace_after(
  policy: Policy,
  check: Check,
  laptop: Laptop,
  now: Moment,
  record: Record?,
) -> Grace? {
  claim result
    == Situation { definition: policy.definition, laptop, record, check, now }.latest_grace()

  demands = policy.demands_on(check, laptop, now, record)
  reported = gather(policy, check, laptop)
  before = record?.checks.get(check.id)
  new_grace(check, demands, reported, before, now) else before?.grace
}

proof fn only_a_bad_value_begins_grace(situation: Situation) {
  claim situation.needs_change() or situation.latest_grace() == situation.kept_grace()
}

// Returns none if the check was judged by no value, which leaves what's kept as it was.
fn memory_after(
  policy: Policy,
  finding: Finding,
  laptop: Laptop,
  now: Moment,
  record: Record?,
) -> Memory? {
  spec definition = policy.definition
  spec inputs = Inputs { definition, laptop, record, now }
  claim every check in definition.checks {
    if judge(policy, check, laptop, now, record) == finding {
      inputs.on(check).is_remembered(result else inputs.on(check).memory())
    }
  } by {
    only_a_bad_value_begins_grace(inputs.on(check))
  }

  if finding.freshness is :unreadable { return none }
  value = try finding.reported
  if not finding.unmet.is_empty() {
    grace = grace_after(policy, policy.own_check(finding.check), laptop, now, record)
    return Memory { value, is_passing: false, grace }
  }

  before = record?.checks.get(finding.check)
  is_passing = finding.status is :passed or before?.is_passing == true
  Memory { value, is_passing, grace: before?.grace }
}

// A miss is never forgotten, as a laptop can go back to an older version.
fn missed_after(findings: [Finding], record: Record?) -> Set<Name> {
  claim every id: Name {
    result.has(id)
      == (has_recorded_miss(record, id)
        or any finding in findings { finding.missed_updates.has(id) })
  }

  var missed = record?.missed_updates else Set()
  missed.extend(findings.flat_map(finding => finding.missed_updates))
  missed
}

// A report from the future doesn't count, or it would shut out every real one until its date.
fn latest_report(laptop: Laptop, now: Moment, record: Record?) -> Moment? {
  if laptop.report is some(report) and report.reported_at <= now {
    report.reported_at
  } else {
    record?.reported_at
  }
}

// Whether the check's finding is overdue.
pub spec fn shows_overdue(assessment: Assessment, check: Check) -> Bool {
  any finding in assessment.findings { finding.check == check.id and finding.status is :overdue }
}

pub fn assess_with_record(policy: Policy, laptop: Laptop, now: Moment, record: Record?) -> Judgment
    fails Mismatch {
  spec definition = policy.definition
  spec inputs = Inputs { definition, laptop, record, now }
  claim fails
    == (record is some(given)
      and (given.laptop != laptop.id or given.judged_at > now or is_outdated(laptop, given)))

  // So all that's proved of `assess` holds with a record too.
  claim if succeeds {
    identical(result.assessment, assess(policy, laptop, now, record))
  }

  claim if succeeds {
    result.record.laptop == laptop.id and result.record.judged_at == now
  }

  // The record has the date of its latest report that wasn't from the future, which never goes
  // back.
  claim if succeeds {
    result.record.reported_at
      == if laptop.report is some(report) and report.reported_at <= now {
        report.reported_at
      } else {
        record?.reported_at
      }
  }

  claim if succeeds and record?.reported_at is some(before) {
    result.record.reported_at is some(after) and after >= before
  }

  claim if succeeds {
    every check in definition.checks {
      if shows_overdue(result.assessment, check) { inputs.on(check).has_status(:overdue) }
    }
  }

  // Each check that applies is remembered, and all else that was kept stays as it was.
  claim if succeeds {
    every check in definition.checks {
      if inputs.on(check).applies() {
        inputs.on(check).is_remembered(result.record.checks.get(check.id))
      }
    }
  }

  claim if succeeds {
    every id: Name {
      identical(result.record.checks.get(id), record?.checks.get(id))
        or any check in definition.checks { check.id == id and inputs.on(check).applies() }
    }
  }

  // The record has just the updates that were missed, in this run or an earlier one.
  claim if succeeds {
    every id: Name {
      has_recorded_miss(result.record, id)
        == (has_recorded_miss(record, id) or any check in definition.checks {
          any update in definition.updates {
            update.id == id and inputs.on(check).misses_update(update)
          }
        })
    }
  }

  if record is some(given) { given.check_against(laptop, now) }

  assessment = assess(policy, laptop, now, record)
  var checks = record?.checks else Map()
  for at, finding in assessment.findings {
    spec done = assessment.findings[..at]

    invariant every id: Name {
      identical(checks.get(id), record?.checks.get(id)) or any found in done { found.check == id }
    }

    invariant every check in definition.checks {
      if any found in done { found.check == check.id } {
        inputs.on(check).is_remembered(checks.get(check.id))
      }
    }

    prove every found in done { found.check != finding.check }
    if memory_after(policy, finding, laptop, now, record) is some(memory) {
      checks[finding.check] = memory
    }
  }

  next = Record {
    laptop: laptop.id,
    judged_at: now,
    reported_at: latest_report(laptop, now, record),
    checks,
    missed_updates: missed_after(assessment.findings, record),
  }

  Judgment { assessment, record: next }
}
