// Turns a laptop's findings into things to do, with the most urgent first.
import json { Json }
import ./changes { Change }
import ./covers { Cover }
import ./findings { Finding }
import ./laptops { Name }
import ./restorations { Restorations, Restore }

// A fix has no deadline if it's needed now, to settle something that isn't known.
pub data Fix { deadline: Moment?, action: Action }

pub type Action =
  | change(Change)              // Change a setting, or install an update.
  | restore_safeguard(Restore)  // This brings back an exception that has lapsed.
  | send_report(Facts)          // Send a fresh report that has these facts.
  | resolve_conflict(Conflict)  // Only IT can do this one.
  | review_groups               // Nor this: a group isn't in the policy, or no check applies.

pub data Facts { checks: List<Name> }
pub data Conflict { check: Name, sources: List<Name> }

pub Action is Json { tag = :member("type") }
pub Fix is Json { writes_null = true }

// Whether this is the fix for a finding's own value.
internal spec fn Action.is_own_fix_for(self, finding: Finding) -> Bool {
  match self {
    :change(change) => change.check == finding.check and finding.expected == change.expected
    :resolve_conflict(conflict) => conflict.check == finding.check and finding.expected is none
    else => false
  }
}

// An exception comes first, since a laptop that has one often can't meet the rule itself.
fn actions_for(finding: Finding, restores: [Restore], in_use: [Cover]) -> List<Action> {
  claim finding.unmet.is_empty() or any action in result { action.is_own_fix_for(finding) }
  claim every action in result {
    if action is :change(_) {
      action.is_own_fix_for(finding) and not finding.unmet.is_empty()
    }
  }

  claim every action in result {
    if action is :change(change) { change.is_safe_for_all(in_use) }
  }

  claim every action in result {
    if action is :restore_safeguard(restore) { restores.has(restore) }
  }

  var actions: List<Action> = restores
    .filter(restore => restore.covers == finding.check)
    .map(restore => Action.restore_safeguard(restore))

  match finding.expected {
    none => actions.push(:resolve_conflict(Conflict {
      check: finding.check,
      sources: finding.required_by,
    }))
    some(expected) => {
      if not finding.unmet.is_empty() {
        actions.push(:change(Change(finding.check, expected, in_use)))
      }

      // A change that's never reported would leave the bad value in the record.
      if finding.status is :waived and (finding.unmet.is_empty() or finding.is_only_kept) {
        actions.push(:send_report(Facts { checks: [finding.check] }))
      }
    }
  }

  actions
}

// The facts that keep this finding from being certain.
fn facts_needed(finding: Finding) -> List<Name> {
  if finding.status is not :unknown | :overdue { return [] }
  own: List<Name> = if finding.freshness is :fresh { [] } else { [finding.check] }
  own + finding.exceptions
    .filter(review => review.state is :unconfirmed)
    .flat_map(review => review.unconfirmed_safeguards)
}

// Overdue fixes come first, then those that are needed now, and then those that are still to come.
fn Fix.urgency(self, now: Moment) -> (Moment, Bool) { (@deadline else now, @deadline is none) }

// Fixes that are equally urgent stay in the order of the findings.
pub fn plan(
  findings: [Finding],
  restorations: Restorations,
  in_use: [Cover],
  is_in_scope: Bool,
  now: Moment,
) -> List<Fix> {
  claim every finding in findings {
    finding.unmet.is_empty() or any fix in result {
      fix.action.is_own_fix_for(finding) and fix.deadline == finding.deadline
    }
  }

  claim every fix in result {
    if fix.action is :change(_) {
      any finding in findings {
        fix.action.is_own_fix_for(finding) and not finding.unmet.is_empty()
      }
    }
  }

  claim every fix in result {
    if fix.action is :change(change) { change.is_safe_for_all(in_use) }
  }

  claim every fix in result {
    if fix.action is :restore_safeguard(restore) { restorations.steps.has(restore) }
  }

  var fixes = findings.flat_map(finding => {
    actions_for(finding, restorations.steps, in_use)
      .map(action => Fix { deadline: finding.deadline, action })
  })

  checks = Set.of(findings.flat_map(facts_needed) + restorations.facts_needed).keys()
  if not checks.is_empty() {
    fixes.push(Fix { deadline: none, action: :send_report(Facts { checks }) })
  }

  if not is_in_scope { fixes.push(Fix { deadline: none, action: :review_groups }) }
  fixes.sorted_by(fix => fix.urgency(now))
}
