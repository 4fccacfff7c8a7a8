// What's remembered about a laptop from one run to the next.
import json { Json }
import ./laptops { Laptop, Name }

pub data Record {
  laptop: Name,
  judged_at: Moment,
  reported_at: Moment? = none,  // This dates its latest report that wasn't from the future.
  checks: Map<Name, Memory>,  // A check is here once it has been judged by a readable value.
  missed_updates: Set<Name> = Set(),  // It was judged to be below these when they were due.
}
  where not checks.any((_, memory) => memory.has_grace_after(judged_at)), "has a later grace",
    (reported_at else judged_at) <= judged_at, "has a later report"

pub data Memory {
  value: json.Tree,      // This is the last readable value that the check was judged by.
  is_passing: Bool,      // It has passed, and has had no bad value since.
  grace: Grace? = none,  // This is its latest, which stays after it has ended.
} where value is :bool(_) | :number(_) | :text(_), "has a value that no check could read"

fn Memory.has_grace_after(self, moment: Moment) -> Bool {
  @grace is some(grace) and grace.began > moment
}

// The end is kept, so that it's always the one that the employee was told.
pub data Grace { began: Moment, ends: Moment } where began <= ends, "ends before it began"

pub Record is Json { is_saved = true }

pub fn Record.from_json(source: [u8]) -> Record fails json.Error {
  json.decode_saved<Record>(source)
}

// Why a laptop can't be judged with a record. Each case starts with what the record says.
pub type Mismatch =
  | other_laptop(Name)
  | later_time(Moment)
  | later_report(latest: Moment, sent: Moment)

pub Mismatch is Shown {
  fn text(self) -> Text {
    match self {
      :other_laptop(id) => "the record is of another laptop, {id}"
      :later_time(judged_at) => "the record is from a later time, {judged_at}"
      :later_report(latest, sent) => "the report of {sent} is older than the record's, of {latest}"
    }
  }
}

// Fails just as `assess_with_record` would, without the work of judging.
pub fn Record.check_against(self, laptop: Laptop, now: Moment) fails Mismatch {
  if @laptop != laptop.id { fail Mismatch.other_laptop(@laptop) }
  if @judged_at > now { fail Mismatch.later_time(@judged_at) }
  if @reported_at is some(latest)
      and laptop.report is some(report)
      and report.reported_at < latest {
    fail Mismatch.later_report(latest, report.reported_at)
  }
}
