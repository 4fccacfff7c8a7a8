// Judges a whole laptop. This is the library's entry point.
import json { Json }
import ./findings { Finding, Standing, judge }
import ./fixes { Fix, plan }
import ./laptops { Laptop, Name }
import ./policies { Policy }

pub data Assessment {
  laptop: Name,
  judged_at: Moment,
  standing: Standing,
  next_deadline: Deadline?,    // This is the earliest open one, so a blocked laptop's has passed.
  report_by: Moment?,          // A laptop that's compliant or in grace needs a new report by then.
  unknown_groups: List<Name>,  // The policy doesn't list these, so rules may have been missed.
  fixes: List<Fix>,            // The most urgent is first.
  findings: List<Finding>,     // These are in the order of the policy's checks.
}

pub data Deadline { at: Moment, check: Name }

pub Assessment is Json { writes_null = true }

// The worst of the findings. If some rules may have been missed, it's unknown at best.
fn overall(findings: [Finding], is_covered: Bool) -> Standing {
  if findings.any(finding => finding.status is :overdue) { return :blocked }
  if not is_covered or findings.any(finding => finding.status is :unknown) { return :unknown }
  if findings.any(finding => finding.status is :in_grace) { :in_grace } else { :compliant }
}

fn earliest_deadline(findings: [Finding]) -> Deadline? {
  findings
    .filter_map(finding => Deadline { at: try finding.deadline, check: finding.check })
    .min_by(deadline => deadline.at)
}

pub fn assess(policy: Policy, laptop: Laptop, now: Moment) -> Assessment {
  findings = policy.definition.checks.filter_map(check => judge(policy, check, laptop, now))
  unknown_groups = laptop.groups.filter(group => not policy.definition.groups.has(group))
  is_covered = unknown_groups.is_empty() and not findings.is_empty()
  standing = overall(findings, is_covered)
  Assessment {
    laptop: laptop.id,
    judged_at: now,
    standing,
    next_deadline: earliest_deadline(findings),
    report_by: match standing {
      :compliant | :in_grace => findings.filter_map(finding => finding.unknown_at).min()
      :unknown | :blocked => none
    },
    unknown_groups,
    fixes: plan(findings, is_covered, now),
    findings,
  }
}
