// What's remembered about a laptop from one run to the next.
import json { Json }
import ./laptops { Name }

pub data Record {
  laptop: Name,
  judged_at: Moment,
  checks: Map<Name, Memory>,  // A check is here once it has been judged by a readable value.
}

pub data Memory {
  value: json.Tree,      // This is the last readable value that the check was judged by.
  is_passing: Bool,      // It has passed, and has had no bad value since.
  grace: Grace? = none,  // This is its latest, which stays after it has ended.
}

// The end is kept, so that it's always the one that the employee was told.
pub data Grace { began: Moment, ends: Moment }

pub Record is Json { is_saved = true }

pub fn Record.from_json(source: [u8]) -> Record fails json.Error {
  json.decode_saved<Record>(source)
}
