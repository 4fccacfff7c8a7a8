// Judges a whole laptop.
import json { Json }
import ./covers { covers_in_use }
import ./findings { Finding, Standing, Verdict, judge }
import ./fixes { Fix, plan }
import ./laptops { Laptop, Name }
import ./policies { Policy }
import ./promises {
  are_changes_needed, are_changes_safe, are_restores_safe, are_restores_useful,
  asks_for_report_in_time, describes_each_check, fixes_each_bad_value, is_earliest, is_standing_for,
  lists_each_check_once, postpones_no_block, rests_on_fresh_facts,
}
import ./records { Record }
import ./restorations { Restore, restorations }
import ./terms { Inputs, meets }
import ./values { Value }

pub data Assessment {
  laptop: Name,
  judged_at: Moment,
  standing: Standing,
  next_deadline: Deadline?,    // This is the earliest open one, so a blocked laptop's has passed.
  report_by: Moment?,          // A laptop that's compliant or in grace needs a new report by then.
  unknown_groups: List<Name>,  // The policy doesn't list these, so rules may be overlooked.
  fixes: List<Fix>,            // The most urgent is first.
  findings: List<Finding>,     // These are in the order of the policy's checks.
}

pub data Deadline { at: Moment, check: Name }

pub Assessment is Json { writes_null = true }

fn has_any(findings: [Finding], standing: Standing) -> Bool {
  findings.any(finding => finding.status.standing == standing)
}

// The worst of the findings. If some rules may have been overlooked, it's unknown at best.
fn overall(findings: [Finding], is_in_scope: Bool) -> Standing {
  claim every inputs: Inputs {
    if describes_each_check(findings, inputs) and is_in_scope == inputs.is_in_scope() {
      is_standing_for(result, inputs) and rests_on_fresh_facts(result, inputs)
    }
  } by {
    if describes_each_check(findings, inputs) { standings_go_by_terms(findings, inputs) }
  }

  if has_any(findings, :blocked) { return :blocked }
  if has_any(findings, :unknown) or not is_in_scope { return :unknown }
  if has_any(findings, :in_grace) { :in_grace } else { :compliant }
}

fn earliest_deadline(findings: [Finding]) -> Deadline? {
  claim is_earliest(result, findings)
  claim every inputs: Inputs {
    if describes_each_check(findings, inputs) { postpones_no_block(result, inputs) }
  }

  findings
    .filter_map(finding => Deadline { at: try finding.deadline, check: finding.check })
    .min_by(deadline => deadline.at)
}

// A fix counts only once it's reported, so a deadline calls for a report just as a stale fact does.
fn report_by(findings: [Finding], next_deadline: Deadline?) -> Moment? {
  var moments = findings.filter_map(finding => finding.unknown_at)
  if next_deadline is some(deadline) { moments.push(deadline.at) }
  moments.min()
}

// These are in the order of the policy's checks.
pub fn judge_all(policy: Policy, laptop: Laptop, now: Moment, record: Record?) -> List<Verdict> {
  spec checks = policy.definition.checks
  spec inputs = Inputs { definition: policy.definition, laptop, record, now }
  claim are_verdicts_for(result, inputs)

  var verdicts = List<Verdict>()
  for at, check in policy.definition.checks {
    invariant every i in 0..checks.size {
      verdicts.count(verdict => verdict.finding.check == checks[i].id)
        == if i < at and inputs.on(checks[i]).applies() { 1 } else { 0 }
    }

    if judge(policy, check, laptop, now, record) is some(verdict) { verdicts.push(verdict) }
  }

  verdicts
}

// Whether there's one for each check that applies and no other, and each describes its check.
pub spec fn are_verdicts_for(verdicts: [Verdict], inputs: Inputs) -> Bool {
  (every check in inputs.definition.checks {
    verdicts.count(verdict => verdict.finding.check == check.id)
      == if inputs.on(check).applies() { 1 } else { 0 }
  })
    and every verdict in verdicts {
      (any check in inputs.definition.checks { check.id == verdict.finding.check })
        and every check in inputs.definition.checks {
          if check.id == verdict.finding.check {
            inputs.on(check).applies() and verdict.describes(inputs.on(check))
          }
        }
    }
}

// This moves them, where `map` would copy each.
fn findings_in(take verdicts: List<Verdict>) -> List<Finding> {
  claim every inputs: Inputs {
    if are_verdicts_for(old verdicts, inputs) {
      lists_each_check_once(result, inputs) and describes_each_check(result, inputs)
    }
  }

  var findings = List<Finding>()
  findings.reserve_exact(verdicts.size)
  for at, verdict in take verdicts {
    invariant identical(findings, (old verdicts)[..at].map(done => done.finding))

    findings.push(verdict.finding)
  }

  findings
}

fn fixes_for(
  policy: Policy,
  laptop: Laptop,
  findings: [Finding],
  is_in_scope: Bool,
  now: Moment,
) -> List<Fix> {
  claim every record: Record? {
    inputs = Inputs { definition: policy.definition, laptop, record, now }
    if describes_each_check(findings, inputs) {
      fixes_each_bad_value(result, findings, inputs)
        and are_changes_needed(result, inputs)
        and are_changes_safe(result, inputs)
        and are_restores_useful(result, inputs)
        and are_restores_safe(result, inputs)
    }
  } by {
    inputs = Inputs { definition: policy.definition, laptop, record, now }
    if describes_each_check(findings, inputs) {
      relied_on_is_not_passed(findings, inputs)
      findings_expect_the_demands(findings, inputs)
    }
  }

  in_use = covers_in_use(policy, laptop, findings, now)
  restorable = restorations(policy, laptop, findings, in_use, now)
  plan(findings, restorable, in_use, is_in_scope, now)
}

// Works out the rest of an assessment from the verdicts on its checks.
pub fn sum_up(
  policy: Policy,
  laptop: Laptop,
  take verdicts: List<Verdict>,
  now: Moment,
) -> Assessment {
  findings = findings_in(verdicts)
  unknown_groups = laptop.groups.filter(group => not policy.definition.groups.has(group))
  is_in_scope = unknown_groups.is_empty() and not findings.is_empty()
  standing = overall(findings, is_in_scope)
  next_deadline = earliest_deadline(findings)
  Assessment {
    laptop: laptop.id,
    judged_at: now,
    standing,
    next_deadline,
    report_by: match standing {
      :compliant | :in_grace => report_by(findings, next_deadline)
      :unknown | :blocked => none
    },
    unknown_groups,
    fixes: fixes_for(policy, laptop, findings, is_in_scope, now),
    findings,
  }
}

// Each of these claims is spelled out in promises.stet.
pub fn assess(policy: Policy, laptop: Laptop, now: Moment, record: Record? = none) -> Assessment {
  spec inputs = Inputs { definition: policy.definition, laptop, record, now }
  claim lists_each_check_once(result.findings, inputs)
  claim describes_each_check(result.findings, inputs)

  claim is_standing_for(result.standing, inputs)
  claim rests_on_fresh_facts(result.standing, inputs)

  claim is_earliest(result.next_deadline, result.findings)
  claim postpones_no_block(result.next_deadline, inputs)
  claim asks_for_report_in_time(result)

  claim fixes_each_bad_value(result.fixes, result.findings, inputs)
  claim are_changes_needed(result.fixes, inputs)
  claim are_changes_safe(result.fixes, inputs)
  claim are_restores_useful(result.fixes, inputs)
  claim are_restores_safe(result.fixes, inputs)

  sum_up(policy, laptop, judge_all(policy, laptop, now, record), now)
}

// ---- Lemmas, which say what the steps above can tell from the findings alone ----

proof fn standings_go_by_terms(findings: [Finding], inputs: Inputs) {
  spec checks = inputs.definition.checks

  require describes_each_check(findings, inputs)

  claim has_any(findings, :blocked) == any check in checks {
    any due: Moment { inputs.on(check).is_blocked_by(due) }
  }

  claim (has_any(findings, :blocked) or has_any(findings, :unknown)) == any check in checks {
    inputs.on(check).applies() and not inputs.on(check).is_acceptable()
  }

  claim findings.all(finding => finding.status.standing is :compliant) == every check in checks {
    if inputs.on(check).applies() {
      inputs.on(check).is_satisfied() or inputs.on(check).is_excused()
    }
  }

  prove every finding in findings {
    every check in checks {
      if check.id == finding.check {
        (finding.status.standing is :compliant | :in_grace) == inputs.on(check).is_acceptable()
          and (finding.status.standing is :compliant)
            == (inputs.on(check).is_satisfied() or inputs.on(check).is_excused())
      }
    }
  }
}

proof fn relied_on_is_not_passed(findings: [Finding], inputs: Inputs) {
  require describes_each_check(findings, inputs)
  claim every exception in inputs.definition.exceptions {
    if inputs.relies_on(exception) {
      any finding in findings {
        finding.check == exception.check and finding.status is not :passed
      }
    }
  }
}

proof fn findings_expect_the_demands(findings: [Finding], inputs: Inputs) {
  require describes_each_check(findings, inputs)
  claim every step: Restore {
    if step.keeps_rules(findings) and step.safeguard.check != step.covers {
      every check in inputs.definition.checks {
        if check.id == step.safeguard.check and inputs.on(check).applies() {
          every value: Value {
            if meets(value, step.safeguard.expected) { inputs.on(check).meets_demands(value) }
          }
        }
      }
    }
  }
}
