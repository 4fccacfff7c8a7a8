// What's promised of each part of an assessment, and of the next record. Like the terms, this is
// only for claims.
import ./assessments { Assessment, Deadline }
import ./findings { Finding, Standing }
import ./fixes { Fix }
import ./laptops { Name }
import ./records { Memory }
import ./restorations { is_timely }
import ./terms { Inputs, has_fresh_report, has_recorded_miss, meets }
import ./values { Value }

// ---- The findings ----

// Every check that applies is listed exactly once, and nothing else is.
pub spec fn lists_each_check_once(findings: [Finding], inputs: Inputs) -> Bool {
  (every check in inputs.definition.checks {
    findings.count(finding => finding.check == check.id)
      == if inputs.on(check).applies() { 1 } else { 0 }
  })
    and every finding in findings {
      any check in inputs.definition.checks { check.id == finding.check }
    }
}

// Each finding says what the policy, the report and the record say about its check.
pub spec fn describes_each_check(findings: [Finding], inputs: Inputs) -> Bool {
  (every check in inputs.definition.checks {
    if inputs.on(check).applies() {
      any finding in findings { finding.check == check.id }
    }
  })
    and every finding in findings {
      (any check in inputs.definition.checks { check.id == finding.check })
        and every check in inputs.definition.checks {
          if check.id == finding.check {
            inputs.on(check).applies() and finding.describes(inputs.on(check))
          }
        }
    }
}

// ---- The standing ----

// A laptop is compliant just when it's in scope, and each check is met or excused. It's in grace
// just when all that keeps it from that are fresh values that still have time to be fixed. It's
// blocked just when a deadline blocks one of its checks.
pub spec fn is_standing_for(standing: Standing, inputs: Inputs) -> Bool {
  checks = inputs.definition.checks
  is_compliant = inputs.is_in_scope() and every check in checks {
    if inputs.on(check).applies() {
      inputs.on(check).is_satisfied() or inputs.on(check).is_excused()
    }
  }

  is_acceptable = inputs.is_in_scope() and every check in checks {
    if inputs.on(check).applies() { inputs.on(check).is_acceptable() }
  }

  is_blocked = any check in checks {
    any due: Moment { inputs.on(check).is_blocked_by(due) }
  }

  (standing is :compliant) == is_compliant
    and (standing is :in_grace) == (is_acceptable and not is_compliant)
    and (standing is :blocked) == is_blocked
}

// Nothing stale, missing or from the future keeps a laptop compliant or in grace.
pub spec fn rests_on_fresh_facts(standing: Standing, inputs: Inputs) -> Bool {
  if standing is :compliant | :in_grace {
    inputs.laptop.report is not none and every check in inputs.definition.checks {
      if inputs.on(check).applies() {
        has_fresh_report(inputs.definition, inputs.laptop, check, inputs.now)
          and (inputs.on(check).has_fresh_value() or inputs.on(check).is_excused())
      }
    }
  }
}

// ---- The dates ----

// Whether this is the deadline of one of the findings, and none of them has an earlier one.
pub spec fn is_earliest(next: Deadline?, findings: [Finding]) -> Bool {
  (every finding in findings {
    if finding.deadline is some(at) { next is some(deadline) and deadline.at <= at }
  })
    and if next is some(deadline) {
      any finding in findings {
        finding.check == deadline.check and finding.deadline == deadline.at
      }
    }
}

// A deadline that blocks a check isn't postponed, whatever other updates, baselines and groups
// there are.
pub spec fn postpones_no_block(next: Deadline?, inputs: Inputs) -> Bool {
  every check in inputs.definition.checks {
    every due: Moment {
      if inputs.on(check).is_blocked_by(due) { next is some(deadline) and deadline.at <= due }
    }
  }
}

// Just a laptop that's compliant or in grace is told when to report, and never after a deadline.
pub spec fn asks_for_report_in_time(assessment: Assessment) -> Bool {
  match assessment.standing {
    :unknown | :blocked => assessment.report_by is none
    :compliant | :in_grace => if assessment.next_deadline is some(deadline) {
      assessment.report_by is some(moment) and moment <= deadline.at
    }
  }
}

// ---- The fixes ----

// Each value that breaks a demand has a fix that's due by its finding's deadline.
pub spec fn fixes_each_bad_value(fixes: [Fix], findings: [Finding], inputs: Inputs) -> Bool {
  every finding in findings {
    every check in inputs.definition.checks {
      if check.id == finding.check and inputs.on(check).needs_change() {
        any fix in fixes {
          fix.action.is_own_fix_for(finding) and fix.deadline == finding.deadline
        }
      }
    }
  }
}

// A change is asked for only if a value breaks a demand, and it asks for just what the demands do.
pub spec fn are_changes_needed(fixes: [Fix], inputs: Inputs) -> Bool {
  every fix in fixes {
    if fix.action is :change(change) {
      any check in inputs.definition.checks {
        check.id == change.check
          and inputs.on(check).needs_change()
          and inputs.on(check).is_target(change.expected)
      }
    }
  }
}

// No change can end an exception that another check relies on without saying so.
pub spec fn are_changes_safe(fixes: [Fix], inputs: Inputs) -> Bool {
  every fix in fixes {
    if fix.action is :change(change) {
      every exception in inputs.definition.exceptions {
        if exception.check != change.check and inputs.relies_on(exception) {
          change.is_safe_for(exception)
        }
      }
    }
  }
}

// A laptop is never told to restore an exception that its dates rule out, or one for a check whose
// value is good.
pub spec fn are_restores_useful(fixes: [Fix], inputs: Inputs) -> Bool {
  every fix in fixes {
    if fix.action is :restore_safeguard(step) {
      is_timely(inputs.definition, inputs.laptop, step.exception, step.covers, inputs.now)
        and every check in inputs.definition.checks {
          if check.id == step.covers { not inputs.on(check).has_good_value() }
        }
    }
  }
}

// Nor is it told to restore one by breaking a rule on another check.
pub spec fn are_restores_safe(fixes: [Fix], inputs: Inputs) -> Bool {
  every fix in fixes {
    if fix.action is :restore_safeguard(step) and step.safeguard.check != step.covers {
      every check in inputs.definition.checks {
        if check.id == step.safeguard.check and inputs.on(check).applies() {
          every value: Value {
            if meets(value, step.safeguard.expected) { inputs.on(check).meets_demands(value) }
          }
        }
      }
    }
  }
}

// ---- The next record ----

// Each check that applies is remembered, and all else that was kept stays as it was.
pub spec fn are_memories_after(memories: Map<Name, Memory>, inputs: Inputs) -> Bool {
  (every check in inputs.definition.checks {
    if inputs.on(check).applies() { inputs.on(check).is_remembered(memories.get(check.id)) }
  })
    and every id: Name {
      identical(memories.get(id), inputs.record?.checks.get(id))
        or any check in inputs.definition.checks { check.id == id and inputs.on(check).applies() }
    }
}

// The record has just the updates that were missed, in this run or an earlier one.
pub spec fn are_misses_after(misses: Set<Name>, inputs: Inputs) -> Bool {
  every id: Name {
    misses.has(id)
      == (has_recorded_miss(inputs.record, id) or any check in inputs.definition.checks {
        any update in inputs.definition.updates {
          update.id == id and inputs.on(check).misses_update(update)
        }
      })
  }
}
