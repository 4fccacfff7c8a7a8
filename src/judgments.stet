// Judges a laptop with its record, and makes its next one.
import ./assessments { Assessment, are_verdicts_for, assess, judge_all, sum_up }
import ./definitions { Check }
import ./findings { Verdict }
import ./laptops { Laptop, Name }
import ./policies { Policy }
import ./promises { are_memories_after, are_misses_after }
import ./records { Memory, Mismatch, Record }
import ./terms { Inputs, Situation, has_recorded_miss, is_outdated }

pub data Judgment { assessment: Assessment, record: Record }

// Returns none if the check was judged by no value, which leaves what's kept as it was.
fn memory_after(verdict: Verdict, record: Record?) -> Memory? {
  claim every situation: Situation {
    if verdict.describes(situation) and identical(record, situation.record) {
      situation.is_remembered(result else situation.memory())
    }
  }

  finding = verdict.finding
  if finding.freshness is :unreadable { return none }
  was_passing = record?.checks.get(finding.check)?.is_passing == true
  Memory {
    value: try finding.reported,
    is_passing: finding.status is :passed or (was_passing and finding.unmet.is_empty()),
    grace: verdict.grace,
  }
}

fn memories_after(verdicts: [Verdict], record: Record?) -> Map<Name, Memory> {
  claim every inputs: Inputs {
    if are_verdicts_for(verdicts, inputs) and identical(record, inputs.record) {
      are_memories_after(result, inputs)
    }
  }

  var memories = record?.checks else Map()
  for at, verdict in verdicts {
    spec done = verdicts[..at]

    invariant every id: Name {
      identical(memories.get(id), record?.checks.get(id))
        or any earlier in done { earlier.finding.check == id }
    }

    invariant every inputs: Inputs {
      if are_verdicts_for(verdicts, inputs) and identical(record, inputs.record) {
        every check in inputs.definition.checks {
          if any earlier in done { earlier.finding.check == check.id } {
            inputs.on(check).is_remembered(memories.get(check.id))
          }
        }
      }
    }

    if memory_after(verdict, record) is some(memory) { memories[verdict.finding.check] = memory }
  }

  memories
}

// A miss is never forgotten, as a laptop can go back to an older version.
fn misses_after(verdicts: [Verdict], record: Record?) -> Set<Name> {
  claim every inputs: Inputs {
    if are_verdicts_for(verdicts, inputs) and identical(record, inputs.record) {
      are_misses_after(result, inputs)
    }
  } by {
    if are_verdicts_for(verdicts, inputs) { verdicts_have_the_misses(verdicts, inputs) }
  }

  var misses = record?.missed_updates else Set()
  misses.extend(verdicts.flat_map(verdict => verdict.finding.missed_updates))
  prove every id: Name {
    misses.has(id)
      == (has_recorded_miss(record, id)
        or any verdict in verdicts { verdict.finding.missed_updates.has(id) })
  }

  misses
}

proof fn verdicts_have_the_misses(verdicts: [Verdict], inputs: Inputs) {
  require are_verdicts_for(verdicts, inputs)
  claim every id: Name {
    (any verdict in verdicts { verdict.finding.missed_updates.has(id) })
      == any check in inputs.definition.checks {
        any update in inputs.definition.updates {
          update.id == id and inputs.on(check).misses_update(update)
        }
      }
  }

  prove every check in inputs.definition.checks {
    if inputs.on(check).applies() {
      any verdict in verdicts { verdict.finding.check == check.id }
    }
  }
}

// A report from the future doesn't count, or it would shut out every real one until its date.
fn latest_report(laptop: Laptop, now: Moment, record: Record?) -> Moment? {
  if laptop.report is some(report) and report.reported_at <= now {
    report.reported_at
  } else {
    record?.reported_at
  }
}

// Whether the check's finding is overdue.
pub spec fn shows_overdue(assessment: Assessment, check: Check) -> Bool {
  any finding in assessment.findings { finding.check == check.id and finding.status is :overdue }
}

pub fn assess_with_record(policy: Policy, laptop: Laptop, now: Moment, record: Record?) -> Judgment
    fails Mismatch {
  spec definition = policy.definition
  spec inputs = Inputs { definition, laptop, record, now }
  claim fails
    == (record is some(given)
      and (given.laptop != laptop.id or given.judged_at > now or is_outdated(laptop, given)))

  // So all that's proved of `assess` holds with a record too.
  claim if succeeds {
    identical(result.assessment, assess(policy, laptop, now, record))
  }

  claim if succeeds {
    result.record.laptop == laptop.id and result.record.judged_at == now
  }

  // The record has the date of its latest report that wasn't from the future, which never goes
  // back.
  claim if succeeds {
    result.record.reported_at
      == if laptop.report is some(report) and report.reported_at <= now {
        report.reported_at
      } else {
        record?.reported_at
      }
  }

  claim if succeeds and record?.reported_at is some(before) {
    result.record.reported_at is some(after) and after >= before
  }

  claim if succeeds {
    every check in definition.checks {
      if shows_overdue(result.assessment, check) { inputs.on(check).has_status(:overdue) }
    }
  }

  claim if succeeds { are_memories_after(result.record.checks, inputs) }
  claim if succeeds { are_misses_after(result.record.missed_updates, inputs) }

  if record is some(given) { given.check_against(laptop, now) }

  verdicts = judge_all(policy, laptop, now, record)
  next = Record {
    laptop: laptop.id,
    judged_at: now,
    reported_at: latest_report(laptop, now, record),
    checks: memories_after(verdicts, record),
    missed_updates: misses_after(verdicts, record),
  }

  Judgment { assessment: sum_up(policy, laptop, verdicts, now), record: next }
}
