// Judges managed laptops against security baselines, required updates and approved exceptions.
//
// This is all that other programs can use. Each type is described where it's declared, in src/.

pub module

import ./src/assessments
import ./src/changes
import ./src/definitions
import ./src/evidence
import ./src/findings
import ./src/fixes
import ./src/judgments
import ./src/laptops
import ./src/notices
import ./src/policies
import ./src/records
import ./src/restorations
import ./src/values
import ./src/waivers

// Gives the laptop its standing, its next deadline, its fixes and a finding for each check.
pub fn assess(policy: Policy, laptop: Laptop, now: Moment) -> Assessment {
  // So all that's proved in src/assessments.stet holds of this too.
  claim identical(result, assessments.assess(policy, laptop, now))

  assessments.assess(policy, laptop, now)
}

// Like `assess`, but with the laptop's record if it has one, and also gives its next record. It
// refuses a record of another laptop or from after `now`, and a report that's older than the
// record's latest.
pub fn assess_with_record(policy: Policy, laptop: Laptop, now: Moment, record: Record?) -> Judgment
    fails Mismatch {
  claim fails == (judgments.assess_with_record(policy, laptop, now, record) fails _)
  claim if succeeds {
    identical(result, judgments.assess_with_record(policy, laptop, now, record))
  }

  judgments.assess_with_record(policy, laptop, now, record)
}

// Words an assessment for the employee. The policy has to be the one that it was made with.
pub fn notice(policy: Policy, assessment: Assessment) -> Text { notices.notice(policy, assessment) }

// What the IT department supplies.
pub type Policy = policies.Policy
pub type Definition = definitions.Definition
pub type Check = definitions.Check
pub type Baseline = definitions.Baseline
pub type Rule = definitions.Rule
pub type Update = definitions.Update
pub type Exception = definitions.Exception
pub type Groups = definitions.Groups
pub type Hours = definitions.Hours
pub type Problem = definitions.Problem
pub type Obstacle = definitions.Obstacle
pub type Kind = values.Kind
pub type Expectation = values.Expectation
pub type Version = values.Version

// What a laptop reports.
pub type Laptop = laptops.Laptop
pub type Name = laptops.Name
pub type Report = laptops.Report
pub type Fact = laptops.Fact

// What `assess` returns.
pub type Assessment = assessments.Assessment
pub type Deadline = assessments.Deadline
pub type Standing = findings.Standing
pub type Finding = findings.Finding
pub type Status = findings.Status
pub type Unmet = findings.Unmet
pub type Freshness = evidence.Freshness
pub type Review = waivers.Review
pub type State = waivers.State
pub type Fix = fixes.Fix
pub type Action = fixes.Action
pub type Change = changes.Change
pub type Risk = changes.Risk
pub type Restore = restorations.Restore
pub type Facts = fixes.Facts
pub type Conflict = fixes.Conflict

// What `assess_with_record` takes and returns.
pub type Record = records.Record
pub type Memory = records.Memory
pub type Grace = records.Grace
pub type Judgment = judgments.Judgment
pub type Mismatch = records.Mismatch
