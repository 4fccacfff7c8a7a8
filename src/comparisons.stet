// Proofs that compare two judgments of a laptop: in more groups, under a later policy, or in a
// later run. Nothing here is built into a program.
import ./assessments { Assessment, assess }
import ./definitions { Check, Definition, Update }
import ./judgments { assess_with_record, shows_overdue }
import ./laptops { Laptop, Name }
import ./policies { Policy }
import ./promises { describes_each_check, is_standing_for, postpones_no_block }
import ./records { Record }
import ./terms {
  Inputs, Situation, has_cover, has_fresh_value, has_recorded_miss, is_below, is_for, moved,
  reported_value,
}
import ./values { Value }

// ---- In more groups ----

// Being in more groups never lifts a block, and makes a laptop compliant only if it was out of
// scope.
pub proof fn more_groups_never_help(
  policy: Policy,
  laptop: Laptop,
  joined: Laptop,
  now: Moment,
  record: Record?,
) {
  spec before = Inputs { definition: policy.definition, laptop, record, now }
  spec after = Inputs { ..before, laptop: joined }

  require has_joined_groups(laptop, joined)

  claim if assess(policy, laptop, now, record).standing is :blocked {
    assess(policy, joined, now, record).standing is :blocked
  }

  claim if assess(policy, joined, now, record).standing is :compliant and before.is_in_scope() {
    assess(policy, laptop, now, record).standing is :compliant
  }

  prove every check in policy.definition.checks {
    every due: Moment {
      if before.on(check).is_blocked_by(due) {
        any sooner: Moment { after.on(check).is_blocked_by(sooner) }
      }
    }
  } by {
    groups_keep_blocks(before.on(check), joined)
  }

  prove every check in policy.definition.checks {
    (if before.on(check).applies() { after.on(check).applies() })
      and (if after.on(check).is_satisfied() { before.on(check).is_satisfied() })
      and (if after.on(check).is_excused() { before.on(check).is_excused() })
  } by {
    groups_only_add(before.on(check), joined)
  }
}

// Whether `joined` is the same laptop with the same report, in those groups and perhaps more.
spec fn has_joined_groups(laptop: Laptop, joined: Laptop) -> Bool {
  joined.id == laptop.id
    and identical(joined.report, laptop.report)
    and every group in laptop.groups { joined.groups.has(group) }
}

proof fn groups_only_add(before: Situation, joined: Laptop) {
  spec after = Situation { ..before, laptop: joined }

  require has_joined_groups(before.laptop, joined)

  claim if before.applies() { after.applies() }
  claim if after.is_satisfied() { before.is_satisfied() }
  claim if after.is_excused() { before.is_excused() }
}

// With a record, another value may be judged in the larger groups, but it's due no later.
proof fn groups_keep_blocks(before: Situation, joined: Laptop) {
  spec after = Situation { ..before, laptop: joined }

  require has_joined_groups(before.laptop, joined)

  claim every due: Moment {
    if before.is_blocked_by(due) {
      any sooner: Moment {
        after.is_blocked_by(sooner) and sooner <= due and if before.record is none { sooner == due }
      }
    }
  }

  spec grace = before.latest_grace()
  spec joined_grace = after.latest_grace()
  spec value = before.judged_value(grace)

  prove before.has_cover(before.now) == after.has_cover(before.now)

  // A group can't begin a grace that moves a date that blocks, as that would have begun one too.
  prove every due: Moment {
    if due <= before.now and before.would_break(grace, value, due) {
      any sooner: Moment {
        sooner <= due and before.would_break(joined_grace, value, sooner)
      }
    }
  } by {
    prove every baseline in before.definition.baselines {
      every rule in baseline.rules {
        if is_for(baseline.groups, before.laptop) and rule.check == before.check.id {
          before.is_in_baseline(joined_grace, rule.expected, moved(baseline.due, joined_grace))
        }
      }
    }
  }

  prove every due: Moment {
    if before.would_break(joined_grace, value, due) { after.would_break(joined_grace, value, due) }
  }

  worst_value_is_judged(after, value)
}

// ---- Under a later policy ----

// A laptop that has missed a deadline stays blocked by it while its report is the same and no
// exception is in force, whatever updates are released later and whatever they replace.
pub proof fn newer_updates_restart_nothing(
  policy: Policy,
  next_policy: Policy,
  laptop: Laptop,
  check: Check,
  now: Moment,
  later: Moment,
) {
  spec definition = policy.definition
  spec next = next_policy.definition
  spec before = Situation { definition, laptop, record: none, check, now }
  spec after = Situation { ..before, definition: next, now: later }

  require later >= now and definition.checks.has(check)
  require identical(next, Definition { ..definition, updates: next.updates })
  require every update in definition.updates { next.updates.has(update) }
  require every update in next.updates { definition.updates.has(update) or update.released > now }
  require not after.has_cover(later)

  claim if assess(policy, laptop, now) returns first
      and assess(next_policy, laptop, later) returns second {
    every finding in first.findings {
      if finding.check == check.id and finding.status is :overdue {
        second.standing is :blocked
          and finding.deadline is some(due)
          and second.next_deadline is some(deadline)
          and deadline.at <= due
      }
    }
  }

  prove every due: Moment {
    if before.is_blocked_by(due) { after.is_blocked_by(due) }
  }

  if assess(policy, laptop, now) returns first
      and assess(next_policy, laptop, later) returns second {
    blocks_are_shown(first, before)
    blocks_are_shown(second, after)
  }
}

// Once a run has seen a laptop miss an update, that date holds under any policy that still has the
// update, whatever replaces it there.
pub proof fn a_missed_update_stays(
  policy: Policy,
  check: Check,
  update: Update,
  laptop: Laptop,
  now: Moment,
  record: Record?,
  next_policy: Policy,
  next_laptop: Laptop,
  later: Moment,
) {
  spec definition = policy.definition
  spec next = next_policy.definition
  spec before = Situation { definition, laptop, record, check, now }

  require definition.checks.has(check) and definition.updates.has(update)
  require before.misses_update(update)
  require later >= now and next.checks.has(check) and next.updates.has(update)
  require is_below(update, next_laptop, check, reported_value(next_laptop, check))
  require not has_cover(next, next_laptop, check, later)

  claim if assess_with_record(policy, laptop, now, record) returns first
      and assess(next_policy, next_laptop, later, first.record) returns second {
    second.standing is :blocked
      and second.next_deadline is some(deadline)
      and deadline.at <= update.due
  }

  if assess_with_record(policy, laptop, now, record) returns first
      and assess(next_policy, next_laptop, later, first.record) returns second {
    spec after = Situation {
      definition: next,
      laptop: next_laptop,
      record: first.record,
      check,
      now: later,
    }

    prove has_recorded_miss(first.record, update.id)
    prove after.is_demanded(after.latest_grace(), :min_version(update.version), update.due)

    // A kept value may be judged in place of the report's, but only if it's due even earlier.
    worst_value_is_judged(after, after.reported_value())
    prove any due: Moment { due <= update.due and after.is_blocked_by(due) }
    blocks_are_shown(second, after)
  }
}

// ---- In a later run ----

// A check that has blocked a laptop blocks it in the next run too, unless there's a fresh value or
// an exception in force. That run's record then does the same for the one after.
pub proof fn a_block_stays(
  policy: Policy,
  check: Check,
  laptop: Laptop,
  now: Moment,
  record: Record?,
  next_laptop: Laptop,
  later: Moment,
) {
  spec definition = policy.definition

  require definition.checks.has(check) and later >= now
  require every group in laptop.groups { next_laptop.groups.has(group) }
  require not has_fresh_value(definition, next_laptop, check, later)
  require not has_cover(definition, next_laptop, check, later)

  claim if assess_with_record(policy, laptop, now, record) returns first
      and shows_overdue(first.assessment, check)
      and assess(policy, next_laptop, later, first.record) returns next {
    next.standing is :blocked and shows_overdue(next, check)
  }

  if assess_with_record(policy, laptop, now, record) returns first
      and shows_overdue(first.assessment, check)
      and assess(policy, next_laptop, later, first.record) returns next {
    spec before = Situation { definition, laptop, record, check, now }
    spec after = Situation { ..before, laptop: next_laptop, record: first.record, now: later }
    prove before.has_status(:overdue)
    a_blocking_date_stays(before, after)
    blocks_are_shown(next, after)
  }
}

proof fn a_blocking_date_stays(before: Situation, after: Situation) {
  require identical(after.definition, before.definition) and after.check == before.check
  require after.now >= before.now
  require every group in before.laptop.groups { after.laptop.groups.has(group) }
  require not after.has_fresh_value() and not after.has_cover(after.now)
  require before.is_remembered(after.memory())
  require every id: Name {
    if has_recorded_miss(before.record, id) { has_recorded_miss(after.record, id) }
  }

  require any due: Moment { before.is_blocked_by(due) }
  claim any due: Moment { after.is_blocked_by(due) }
  claim after.applies()

  spec grace = before.latest_grace()
  spec value = before.judged_value(grace)

  // The bad value was kept, and no new grace can begin, since the check hasn't passed since.
  prove after.kept_value() == value and after.latest_grace() == grace
  prove every due: Moment {
    if due <= before.now and before.would_break(grace, value, due) {
      after.would_break(grace, value, due)
    }
  }
}

// Once a run has taken in a report, an older one gets no standing and no record, under any policy.
pub proof fn an_older_report_changes_nothing(
  policy: Policy,
  laptop: Laptop,
  now: Moment,
  record: Record?,
  next_policy: Policy,
  next_laptop: Laptop,
  later: Moment,
) {
  require laptop.report is some(report)
    and next_laptop.report is some(older)
    and older.reported_at < report.reported_at <= now

  claim if assess_with_record(policy, laptop, now, record) returns first {
    not (assess_with_record(next_policy, next_laptop, later, first.record) returns _)
  }
}

// Whatever the policy and the report, a grace stays just as it was, unless a new one begins now and
// 30 days have passed since it began.
pub proof fn a_grace_stays(policy: Policy, laptop: Laptop, now: Moment, record: Record, id: Name) {
  claim if assess_with_record(policy, laptop, now, record) returns next
      and record.checks.get(id)?.grace is some(before) {
    next.record.checks.get(id)?.grace is some(after)
      and (after == before or (after.began == now and now - before.began >= 720h))
  }
}

// ---- Lemmas that those share ----

// An assessment shows just the deadlines that block one of its checks.
proof fn blocks_are_shown(assessment: Assessment, situation: Situation) {
  spec check = situation.check
  spec inputs = Inputs {
    definition: situation.definition,
    laptop: situation.laptop,
    record: situation.record,
    now: situation.now,
  }

  require situation.definition.checks.has(check)
  require describes_each_check(assessment.findings, inputs)
  require is_standing_for(assessment.standing, inputs)
  require postpones_no_block(assessment.next_deadline, inputs)

  claim every due: Moment {
    if situation.is_blocked_by(due) {
      assessment.standing is :blocked
        and shows_overdue(assessment, check)
        and assessment.next_deadline is some(deadline)
        and deadline.at <= due
    }
  }

  claim every finding in assessment.findings {
    if finding.check == check.id and finding.status is :overdue {
      finding.deadline is some(due) and situation.is_blocked_by(due)
    }
  }

  prove identical(inputs.on(check), situation)
}

// Whichever value is judged, it breaks something that's due as early as what the other breaks.
proof fn worst_value_is_judged(situation: Situation, value: Value?) {
  require value == situation.reported_value()
    or (value == situation.kept_value() and not situation.has_fresh_value())

  spec grace = situation.latest_grace()
  claim every due: Moment {
    if situation.would_break(grace, value, due) {
      any sooner: Moment { sooner <= due and situation.breaks_demand(sooner) }
    }
  }
}
