// Judges a whole laptop. This is the library's entry point.
import json { Json }
import ./findings { Finding, Standing, judge }
import ./fixes { Fix, plan }
import ./laptops { Laptop, Name }
import ./policies { Policy }
import ./restorations { restorations }
import ./terms {
  has_fresh_report, has_fresh_value, has_missed, is_applicable, is_excused, is_satisfied,
}

pub data Assessment {
  laptop: Name,
  judged_at: Moment,
  standing: Standing,
  next_deadline: Deadline?,    // This is the earliest open one, so a blocked laptop's has passed.
  report_by: Moment?,          // A laptop that's compliant or in grace needs a new report by then.
  unknown_groups: List<Name>,  // The policy doesn't list these, so rules may have been missed.
  fixes: List<Fix>,            // The most urgent is first.
  findings: List<Finding>,     // These are in the order of the policy's checks.
}

pub data Deadline { at: Moment, check: Name }

pub Assessment is Json { writes_null = true }

fn has_any(findings: [Finding], standing: Standing) -> Bool {
  findings.any(finding => finding.status.standing == standing)
}

// The worst of the findings. If some rules may have been missed, it's unknown at best.
fn overall(findings: [Finding], is_covered: Bool) -> Standing {
  if has_any(findings, :blocked) { return :blocked }
  if has_any(findings, :unknown) or not is_covered { return :unknown }
  if has_any(findings, :in_grace) { :in_grace } else { :compliant }
}

fn earliest_deadline(findings: [Finding]) -> Deadline? {
  claim every finding in findings {
    if finding.deadline is some(at) { result is some(deadline) and deadline.at <= at }
  }

  findings
    .filter_map(finding => Deadline { at: try finding.deadline, check: finding.check })
    .min_by(deadline => deadline.at)
}

fn judge_all(policy: Policy, laptop: Laptop, now: Moment) -> List<Finding> {
  spec checks = policy.definition.checks
  claim every check in checks {
    result.count(finding => finding.check == check.id)
      == if is_applicable(policy.definition, laptop, check, now) { 1 } else { 0 }
  }

  claim every finding in result {
    any check in checks { judge(policy, check, laptop, now) == finding }
  }

  claim every check in checks {
    if judge(policy, check, laptop, now) is some(finding) { result.has(finding) }
  }

  var findings = List<Finding>()
  for at, check in policy.definition.checks {
    invariant every i in 0..checks.size {
      findings.count(finding => finding.check == checks[i].id)
        == if i < at and is_applicable(policy.definition, laptop, checks[i], now) { 1 } else { 0 }
    }

    if judge(policy, check, laptop, now) is some(finding) { findings.push(finding) }
  }

  findings
}

pub fn assess(policy: Policy, laptop: Laptop, now: Moment) -> Assessment {
  spec definition = policy.definition

  // Every check that applies is listed exactly once, and nothing else is.
  claim every check in definition.checks {
    result.findings.count(finding => finding.check == check.id)
      == if is_applicable(definition, laptop, check, now) { 1 } else { 0 }
  }

  claim every finding in result.findings {
    any check in definition.checks { check.id == finding.check }
  }

  // A laptop is compliant just when the policy covers it, and each check is met or excused.
  claim (result.standing is :compliant)
    == (laptop.groups.all(group => definition.groups.has(group))
      and (any check in definition.checks { is_applicable(definition, laptop, check, now) })
      and every check in definition.checks {
        if is_applicable(definition, laptop, check, now) {
          is_satisfied(definition, laptop, check, now) or is_excused(definition, laptop, check, now)
        }
      })

  // Nothing stale, missing or from the future keeps a laptop compliant or in grace.
  claim if result.standing is :compliant | :in_grace {
    laptop.report is not none and every check in definition.checks {
      if is_applicable(definition, laptop, check, now) {
        has_fresh_report(definition, laptop, check, now)
          and (has_fresh_value(definition, laptop, check, now)
            or is_excused(definition, laptop, check, now))
      }
    }
  }

  // A missed deadline blocks the laptop and isn't postponed, whatever other updates, baselines and
  // groups there are.
  claim every check in definition.checks {
    every due: Moment {
      if has_missed(definition, laptop, check, now, due) {
        result.standing is :blocked
          and result.next_deadline is some(deadline)
          and deadline.at <= due
      }
    }
  }

  // Nothing else blocks it.
  claim if result.standing is :blocked {
    any check in definition.checks {
      any due: Moment { has_missed(definition, laptop, check, now, due) }
    }
  }

  findings = judge_all(policy, laptop, now)
  unknown_groups = laptop.groups.filter(group => not policy.definition.groups.has(group))
  is_covered = unknown_groups.is_empty() and not findings.is_empty()
  standing = overall(findings, is_covered)
  Assessment {
    laptop: laptop.id,
    judged_at: now,
    standing,
    next_deadline: earliest_deadline(findings),
    report_by: match standing {
      :compliant | :in_grace => findings.filter_map(finding => finding.unknown_at).min()
      :unknown | :blocked => none
    },
    unknown_groups,
    fixes: plan(findings, restorations(policy, laptop, findings, now), is_covered, now),
    findings,
  }
}
