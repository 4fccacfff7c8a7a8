// Brings a laptop's record up to date from its real lines, so that one from the future, which may
// be the one that's judged, can't hide them.
import standing { Laptop, Policy, Record, Standing, assess_with_record }
import ./lines { Line, are_among, is_from_future, is_tied, is_worse, line_to_judge, tied_lines }

// Whether the laptop is judged to have this standing.
spec fn gets(
  laptop: Laptop,
  standing: Standing,
  policy: Policy,
  now: Moment,
  record: Record?,
) -> Bool {
  opaque
  assess_with_record(policy, laptop, now, record) returns judgment
    and judgment.assessment.standing == standing
}

// Whether judging the laptop gives `next` as its new record.
spec fn leaves(laptop: Laptop, next: Record, policy: Policy, now: Moment, record: Record?) -> Bool {
  opaque
  assess_with_record(policy, laptop, now, record) returns judgment
    and identical(judgment.record, next)
}

// Whether this is the worst standing that the lines that tie get with this record.
spec fn is_worst(
  standing: Standing,
  policy: Policy,
  lines: [Line],
  now: Moment,
  record: Record?,
) -> Bool {
  opaque
  (any line in lines {
    is_tied(line, lines, now) and gets(line.laptop, standing, policy, now, record)
  })
    and every line in lines {
      every other: Standing {
        if is_tied(line, lines, now) and gets(line.laptop, other, policy, now, record) {
          not is_worse(other, standing)
        }
      }
    }
}

// Whether a line that ties, and has the worst standing, leaves `next` as the record.
spec fn is_left_by(
  next: Record,
  policy: Policy,
  lines: [Line],
  now: Moment,
  record: Record?,
) -> Bool {
  opaque
  any line in lines {
    is_tied(line, lines, now)
      and leaves(line.laptop, next, policy, now, record)
      and any standing: Standing {
        gets(line.laptop, standing, policy, now, record)
          and is_worst(standing, policy, lines, now, record)
      }
  }
}

spec fn is_listed(record: Record, records: [Record]) -> Bool {
  any listed in records { identical(listed, record) }
}

fn is_ahead(line: Line, now: Moment) -> Bool {
  line.laptop.report is some(report) and report.reported_at > now
}

fn present_lines(lines: [Line], now: Moment) -> List<Line> {
  claim identical(result, lines.filter(line => not is_from_future(line, now)))

  lines.filter(line => not is_ahead(line, now))
}

fn standing_with(policy: Policy, lines: [Line], now: Moment, record: Record?) -> Standing {
  require not lines.is_empty()
  claim every standing: Standing {
    is_worst(standing, policy, lines, now, record) == (standing == result)
  }

  judged = lines[line_to_judge(policy, lines, now, record)]
  worst = judged.standing(policy, now, record)
  prove every standing: Standing {
    gets(judged.laptop, standing, policy, now, record) == (standing == worst)
  }

  prove is_worst(worst, policy, lines, now, record)
  worst
}

// Unlike `==`, this goes by the order of their entries too, so one can stand in for the other.
fn are_same(record: Record, other: Record) -> Bool {
  claim if result { identical(record, other) }

  proof maps_go_by_entries()
  record == other
    and record.checks.keys() == other.checks.keys()
    and record.missed_updates.keys() == other.missed_updates.keys()
}

// The record that's left by each line that ties with the worst standing, in their order and
// without repeats, since each is then tried against all the lines.
fn records_left_by(policy: Policy, lines: [Line], now: Moment, record: Record?) -> List<Record> {
  require not lines.is_empty()
  claim not result.is_empty()
  claim every next: Record {
    is_listed(next, result) == is_left_by(next, policy, lines, now, record)
  }

  worst = standing_with(policy, lines, now, record)
  tied = tied_lines(lines, now)
  prove every at, line in lines { tied.has(at) == is_tied(line, lines, now) }
  prove is_worst(worst, policy, lines, now, record)
  prove any i in tied { gets(lines[i].laptop, worst, policy, now, record) }
  var records = List<Record>()
  for done, at in tied {
    invariant not records.is_empty()
      or every i in tied[..done] { not gets(lines[i].laptop, worst, policy, now, record) }
    invariant every next: Record {
      is_listed(next, records) == any i in tied[..done] {
        gets(lines[i].laptop, worst, policy, now, record)
          and leaves(lines[i].laptop, next, policy, now, record)
      }
    }

    judgment = lines[at].judge(policy, now, record)
    if judgment.assessment.standing != worst { continue }
    if not records.any(other => are_same(other, judgment.record)) { records.push(judgment.record) }
  }

  records
}

// The record once it has taken in the line that would be judged without those from the future.
// Returns none unless there are lines of both kinds.
pub fn updated_record(policy: Policy, lines: [Line], now: Moment, record: Record?) -> Record? {
  claim (result is not none)
    == ((any line in lines { is_from_future(line, now) })
      and any line in lines { not is_from_future(line, now) })
  claim if result is some(updated) {
    is_left_by(updated, policy, present_lines(lines, now), now, record)
  }

  // No other such line would lead to a worse standing.
  claim every next: Record, standing: Standing, judged: Standing {
    if result is some(updated)
        and is_left_by(next, policy, present_lines(lines, now), now, record)
        and is_worst(standing, policy, lines, now, next)
        and is_worst(judged, policy, lines, now, updated) {
      not is_worse(standing, judged)
    }
  }

  if not lines.any(line => is_ahead(line, now)) { return none }
  present = present_lines(lines, now)
  if present.is_empty() { return none }

  // Lines that tie with the same standing can leave different records. Taking the first would let
  // their order decide the laptop's standing, so this takes the first that leads to the worst.
  records = records_left_by(policy, present, now, record)
  if records is [only] { return only }
  records.max_by(next => Int(standing_with(policy, lines, now, next)))
}

// The order of a laptop's lines never changes its standing, though its record is updated from them.
pub proof fn order_is_still_ignored(
  policy: Policy,
  lines: [Line],
  others: [Line],
  now: Moment,
  record: Record?,
) {
  require not lines.is_empty() and are_among(lines, others) and are_among(others, lines)
  claim if updated_record(policy, lines, now, record) returns updated
      and updated_record(policy, others, now, record) returns other_updated {
    (updated is none) == (other_updated is none)
  }

  claim if updated_record(policy, lines, now, record) returns updated
      and updated is some(next)
      and updated_record(policy, others, now, record) returns other_updated
      and other_updated is some(other_next)
      and standing_with(policy, lines, now, next) returns judged
      and standing_with(policy, others, now, other_next) returns other {
    judged == other
  }

  (present, other_present) = (present_lines(lines, now), present_lines(others, now))
  prove are_among(present, other_present) and are_among(other_present, present)
  order_keeps_worst(policy, lines, others, now)
  if updated_record(policy, lines, now, record) returns updated
      and updated_record(policy, others, now, record) returns other_updated {
    if updated is some(next) and other_updated is some(other_next) {
      order_keeps_records(next, policy, present, other_present, now, record)
      order_keeps_records(other_next, policy, other_present, present, now, record)
      if standing_with(policy, lines, now, next) returns judged
          and standing_with(policy, others, now, other_next) returns other {
        prove is_worst(judged, policy, others, now, next)
          and is_worst(other, policy, others, now, other_next)
      }
    }
  }
}

proof fn order_keeps_worst(policy: Policy, lines: [Line], others: [Line], now: Moment) {
  require are_among(lines, others) and are_among(others, lines)
  claim every standing: Standing, record: Record? {
    is_worst(standing, policy, lines, now, record)
      == is_worst(standing, policy, others, now, record)
  }
}

proof fn order_keeps_records(
  next: Record,
  policy: Policy,
  lines: [Line],
  others: [Line],
  now: Moment,
  record: Record?,
) {
  require are_among(lines, others) and are_among(others, lines)
  require is_left_by(next, policy, lines, now, record)
  claim is_left_by(next, policy, others, now, record)

  order_keeps_worst(policy, lines, others, now)
}
