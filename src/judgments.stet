// Judges a laptop with its record, and makes its next one.
import ./assessments { Assessment, assess }
import ./evidence { gather }
import ./findings { Finding }
import ./laptops { Laptop, Name }
import ./policies { Policy }
import ./records { Grace, Memory, Record }
import ./slips { new_grace }

pub data Judgment { assessment: Assessment, record: Record }

// Why a record was refused. Each case holds what the record says.
pub type Mismatch = other_laptop(Name) | later_time(Moment)

pub Mismatch is Shown {
  fn text(self) -> Text {
    match self {
      :other_laptop(id) => "the record is of another laptop, {id}"
      :later_time(judged_at) => "the record is from a later time, {judged_at}"
    }
  }
}

// A finding shows a grace only where it moves a date, so this works it out again.
fn grace_after(
  policy: Policy,
  laptop: Laptop,
  finding: Finding,
  before: Memory?,
  now: Moment,
) -> Grace? {
  if finding.unmet.is_empty() { return before?.grace }
  check = policy.own_check(finding.check)
  demands = policy.demands_on(check, laptop, now)
  new_grace(check, demands, gather(policy, check, laptop), before, now) else before?.grace
}

// Returns none if the check was judged by no value, which leaves what's kept as it was.
fn memory_after(
  policy: Policy,
  laptop: Laptop,
  finding: Finding,
  before: Memory?,
  now: Moment,
) -> Memory? {
  if finding.freshness is :unreadable { return none }
  Memory {
    value: try finding.reported,
    is_passing: finding.status is :passed
      or (finding.unmet.is_empty() and before?.is_passing == true),
    grace: grace_after(policy, laptop, finding, before, now),
  }
}

pub fn assess_with_record(policy: Policy, laptop: Laptop, now: Moment, record: Record?) -> Judgment
    fails Mismatch {
  if record is some(given) {
    if given.laptop != laptop.id { fail Mismatch.other_laptop(given.laptop) }
    if given.judged_at > now { fail Mismatch.later_time(given.judged_at) }
  }

  assessment = assess(policy, laptop, now, record)
  var checks = record?.checks else Map()
  for finding in assessment.findings {
    before = record?.checks.get(finding.check)
    if memory_after(policy, laptop, finding, before, now) is some(memory) {
      checks[finding.check] = memory
    }
  }

  Judgment { assessment, record: Record { laptop: laptop.id, judged_at: now, checks } }
}
