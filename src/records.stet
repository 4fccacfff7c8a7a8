// What's remembered about a laptop from one run to the next.
import json { Json }
import ./laptops { Name }

pub data Record {
  laptop: Name,
  judged_at: Moment,
  checks: Map<Name, Memory>,  // A check is here once it has been judged by a readable value.
  missed_updates: Set<Name> = Set(),  // It was judged to be below these when they were due.
} where not checks.any((_, memory) => memory.has_grace_after(judged_at)), "has a later grace"

pub data Memory {
  value: json.Tree,      // This is the last readable value that the check was judged by.
  is_passing: Bool,      // It has passed, and has had no bad value since.
  grace: Grace? = none,  // This is its latest, which stays after it has ended.
} where value is :bool(_) | :number(_) | :text(_), "has a value that no check could read"

fn Memory.has_grace_after(self, moment: Moment) -> Bool {
  @grace is some(grace) and grace.began > moment
}

// The end is kept, so that it's always the one that the employee was told.
pub data Grace { began: Moment, ends: Moment } where began <= ends, "ends before it began"

pub Record is Json { is_saved = true }

pub fn Record.from_json(source: [u8]) -> Record fails json.Error {
  json.decode_saved<Record>(source)
}
