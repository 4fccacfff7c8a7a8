// Judges a whole laptop.
import json { Json }
import ./covers { covers_in_use }
import ./findings { Finding, Standing, judge }
import ./fixes { Fix, plan }
import ./laptops { Laptop, Name }
import ./policies { Policy }
import ./records { Record }
import ./restorations { is_timely, restorations }
import ./terms { Inputs, has_fresh_report, meets }
import ./values { Value }

pub data Assessment {
  laptop: Name,
  judged_at: Moment,
  standing: Standing,
  next_deadline: Deadline?,    // This is the earliest open one, so a blocked laptop's has passed.
  report_by: Moment?,          // A laptop that's compliant or in grace needs a new report by then.
  unknown_groups: List<Name>,  // The policy doesn't list these, so rules may be overlooked.
  fixes: List<Fix>,            // The most urgent is first.
  findings: List<Finding>,     // These are in the order of the policy's checks.
}

pub data Deadline { at: Moment, check: Name }

pub Assessment is Json { writes_null = true }

fn has_any(findings: [Finding], standing: Standing) -> Bool {
  findings.any(finding => finding.status.standing == standing)
}

// The worst of the findings. If some rules may have been overlooked, it's unknown at best.
fn overall(findings: [Finding], is_in_scope: Bool) -> Standing {
  if has_any(findings, :blocked) { return :blocked }
  if has_any(findings, :unknown) or not is_in_scope { return :unknown }
  if has_any(findings, :in_grace) { :in_grace } else { :compliant }
}

// Whether this is the deadline of one of the findings, and none of them has an earlier one.
spec fn is_earliest(next: Deadline?, findings: [Finding]) -> Bool {
  (every finding in findings {
    if finding.deadline is some(at) { next is some(deadline) and deadline.at <= at }
  })
    and if next is some(deadline) {
      any finding in findings {
        finding.check == deadline.check and finding.deadline == deadline.at
      }
    }
}

fn earliest_deadline(findings: [Finding]) -> Deadline? {
  claim is_earliest(result, findings)

  findings
    .filter_map(finding => Deadline { at: try finding.deadline, check: finding.check })
    .min_by(deadline => deadline.at)
}

// A fix counts only once it's reported, so a deadline calls for a report just as a stale fact does.
fn report_by(findings: [Finding], next_deadline: Deadline?) -> Moment? {
  var moments = findings.filter_map(finding => finding.unknown_at)
  if next_deadline is some(deadline) { moments.push(deadline.at) }
  moments.min()
}

fn judge_all(policy: Policy, laptop: Laptop, now: Moment, record: Record?) -> List<Finding> {
  spec checks = policy.definition.checks
  spec inputs = Inputs { definition: policy.definition, laptop, record, now }
  claim every check in checks {
    result.count(finding => finding.check == check.id)
      == if inputs.on(check).applies() { 1 } else { 0 }
  }

  claim every finding in result {
    any check in checks { judge(policy, check, laptop, now, record) == finding }
  }

  claim every check in checks {
    if judge(policy, check, laptop, now, record) is some(finding) { result.has(finding) }
  }

  var findings = List<Finding>()
  for at, check in policy.definition.checks {
    invariant every i in 0..checks.size {
      findings.count(finding => finding.check == checks[i].id)
        == if i < at and inputs.on(checks[i]).applies() { 1 } else { 0 }
    }

    if judge(policy, check, laptop, now, record) is some(finding) { findings.push(finding) }
  }

  findings
}

pub fn assess(policy: Policy, laptop: Laptop, now: Moment, record: Record? = none) -> Assessment {
  spec definition = policy.definition
  spec inputs = Inputs { definition, laptop, record, now }

  // Every check that applies is listed exactly once, and nothing else is.
  claim every check in definition.checks {
    result.findings.count(finding => finding.check == check.id)
      == if inputs.on(check).applies() { 1 } else { 0 }
  }

  claim every finding in result.findings {
    any check in definition.checks { check.id == finding.check }
  }

  // So all that's proved of `judge` holds of each finding.
  claim every finding in result.findings {
    any check in definition.checks { judge(policy, check, laptop, now, record) == finding }
  }

  // Each finding has the status and the deadline that the policy, report and record give its check.
  claim every finding in result.findings {
    every check in definition.checks {
      if check.id == finding.check {
        inputs.on(check).has_status(finding.status)
          and inputs.on(check).has_deadline(finding.deadline)
      }
    }
  }

  // The next deadline is the earliest of those.
  claim is_earliest(result.next_deadline, result.findings)

  // Just a laptop that's compliant or in grace is told when to report, and never after a deadline.
  claim if result.standing is :unknown | :blocked { result.report_by is none }
  claim if result.standing is :compliant | :in_grace and result.next_deadline is some(deadline) {
    result.report_by is some(moment) and moment <= deadline.at
  }

  // A laptop is compliant just when it's within the policy, and each check is met or excused.
  claim (result.standing is :compliant)
    == (inputs.is_in_scope() and every check in definition.checks {
      if inputs.on(check).applies() {
        inputs.on(check).is_satisfied() or inputs.on(check).is_excused()
      }
    })

  // It's in grace just when all that keeps it from being compliant are fresh values that still have
  // time to be fixed.
  claim (result.standing is :in_grace)
    == (result.standing is not :compliant
      and inputs.is_in_scope()
      and every check in definition.checks {
        if inputs.on(check).applies() { inputs.on(check).is_acceptable() }
      })

  // Nothing stale, missing or from the future keeps a laptop compliant or in grace.
  claim if result.standing is :compliant | :in_grace {
    laptop.report is not none and every check in definition.checks {
      if inputs.on(check).applies() {
        has_fresh_report(definition, laptop, check, now)
          and (inputs.on(check).has_fresh_value() or inputs.on(check).is_excused())
      }
    }
  }

  // A missed deadline blocks the laptop and isn't postponed, whatever other updates, baselines and
  // groups there are.
  claim every check in definition.checks {
    every due: Moment {
      if inputs.on(check).is_blocked_by(due) {
        result.standing is :blocked
          and result.next_deadline is some(deadline)
          and deadline.at <= due
      }
    }
  }

  // Nothing else blocks it.
  claim if result.standing is :blocked {
    any check in definition.checks {
      any due: Moment { inputs.on(check).is_blocked_by(due) }
    }
  }

  // A finding expects just what the demands do, and each value that breaks one has a fix that's due
  // by the finding's deadline.
  claim every finding in result.findings {
    every check in definition.checks {
      if check.id == finding.check {
        inputs.on(check).is_target(finding.expected)
          and if inputs.on(check).needs_change() {
            any fix in result.fixes {
              fix.action.is_own_fix_for(finding) and fix.deadline == finding.deadline
            }
          }
      }
    }
  }

  // No other change is asked for.
  claim every fix in result.fixes {
    if fix.action is :change(change) {
      any check in definition.checks {
        check.id == change.check
          and inputs.on(check).needs_change()
          and inputs.on(check).is_target(change.expected)
      }
    }
  }

  // No change can end an exception that another check relies on without saying so.
  claim every fix in result.fixes {
    if fix.action is :change(change) {
      every exception in definition.exceptions {
        if exception.check != change.check and inputs.relies_on(exception) {
          change.is_safe_for(exception)
        }
      }
    }
  }

  // A laptop is never told to restore an exception that its dates rule out.
  claim every fix in result.fixes {
    if fix.action is :restore_safeguard(step) {
      is_timely(definition, laptop, step.exception, step.covers, now)
    }
  }

  // Nor one for a check whose value is good.
  claim every fix in result.fixes {
    if fix.action is :restore_safeguard(step) {
      every check in definition.checks {
        if check.id == step.covers { not inputs.on(check).has_good_value() }
      }
    }
  }

  // Nor is it told to restore one by breaking a rule on another check.
  claim every fix in result.fixes {
    if fix.action is :restore_safeguard(step) and step.safeguard.check != step.covers {
      every check in definition.checks {
        if check.id == step.safeguard.check and inputs.on(check).applies() {
          every value: Value {
            if meets(value, step.safeguard.expected) { inputs.on(check).meets_demands(value) }
          }
        }
      }
    }
  }

  findings = judge_all(policy, laptop, now, record)
  prove every finding in findings {
    every check in definition.checks {
      if check.id == finding.check {
        inputs.on(check).applies()
          and (finding.status.standing is :compliant | :in_grace)
            == inputs.on(check).is_acceptable()
      }
    }
  }

  prove if has_any(findings, :blocked) or has_any(findings, :unknown) {
    any check in definition.checks {
      inputs.on(check).applies() and not inputs.on(check).is_acceptable()
    }
  }

  unknown_groups = laptop.groups.filter(group => not policy.definition.groups.has(group))
  is_in_scope = unknown_groups.is_empty() and not findings.is_empty()
  prove is_in_scope == inputs.is_in_scope()
  standing = overall(findings, is_in_scope)
  in_use = covers_in_use(policy, laptop, findings, now)
  prove every check in definition.checks {
    if inputs.on(check).applies() and not inputs.on(check).is_satisfied() {
      any finding in findings { finding.check == check.id and finding.status is not :passed }
    }
  }

  prove every exception in definition.exceptions {
    if inputs.relies_on(exception) {
      any cover in in_use { cover.is_for(exception) }
    }
  }

  restorable = restorations(policy, laptop, findings, in_use, now)
  prove every step in restorable.steps {
    every check in definition.checks {
      if step.safeguard.check != step.covers
          and check.id == step.safeguard.check
          and inputs.on(check).applies() {
        findings.first_where(found => found.check == step.safeguard.check) is some(finding)
          and inputs.on(check).is_target(finding.expected)
          and every value: Value {
            if meets(value, step.safeguard.expected) { inputs.on(check).meets_demands(value) }
          }
      }
    }
  }

  next_deadline = earliest_deadline(findings)
  Assessment {
    laptop: laptop.id,
    judged_at: now,
    standing,
    next_deadline,
    report_by: match standing {
      :compliant | :in_grace => report_by(findings, next_deadline)
      :unknown | :blocked => none
    },
    unknown_groups,
    fixes: plan(findings, restorable, in_use, is_in_scope, now),
    findings,
  }
}
