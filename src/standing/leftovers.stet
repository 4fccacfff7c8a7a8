// A leftover is a line from the future, and any other line is real. This brings a laptop's record
// up to date from its real lines, so that a leftover, which may be the line that's judged, can't
// hide them.
import standing { Laptop, Policy, Record, Standing, assess_with_record }
import ./lines {
  Line, are_among, is_from_future, is_tied, is_worse, line_to_judge, severity, tied_lines,
}

// Whether the laptop is judged to have this standing.
spec fn has_standing(
  laptop: Laptop,
  standing: Standing,
  policy: Policy,
  now: Moment,
  record: Record?,
) -> Bool {
  opaque
  assess_with_record(policy, laptop, now, record) returns judgment
    and judgment.assessment.standing == standing
}

// Whether judging the laptop gives `next` as its new record.
spec fn has_next_record(
  laptop: Laptop,
  next: Record,
  policy: Policy,
  now: Moment,
  record: Record?,
) -> Bool {
  opaque
  assess_with_record(policy, laptop, now, record) returns judgment
    and identical(judgment.record, next)
}

// Whether this is the worst standing that the lines that tie get with this record.
spec fn is_worst(
  standing: Standing,
  policy: Policy,
  lines: [Line],
  now: Moment,
  record: Record?,
) -> Bool {
  opaque
  (any line in lines {
    is_tied(line, lines, now) and has_standing(line.laptop, standing, policy, now, record)
  })
    and every line in lines {
      every other: Standing {
        if is_tied(line, lines, now) and has_standing(line.laptop, other, policy, now, record) {
          not is_worse(other, standing)
        }
      }
    }
}

// Whether a line that ties, and has the worst standing, leaves `next` as the record.
spec fn is_record_of_worst(
  next: Record,
  policy: Policy,
  lines: [Line],
  now: Moment,
  record: Record?,
) -> Bool {
  opaque
  any line in lines {
    is_tied(line, lines, now)
      and has_next_record(line.laptop, next, policy, now, record)
      and any standing: Standing {
        has_standing(line.laptop, standing, policy, now, record)
          and is_worst(standing, policy, lines, now, record)
      }
  }
}

spec fn is_listed(record: Record, records: [Record]) -> Bool {
  any listed in records { identical(listed, record) }
}

fn is_leftover(line: Line, now: Moment) -> Bool {
  line.laptop.report is some(report) and report.reported_at > now
}

fn real_lines(lines: [Line], now: Moment) -> List<Line> {
  claim identical(result, lines.filter(line => not is_from_future(line, now)))

  lines.filter(line => not is_leftover(line, now))
}

fn worst_standing(policy: Policy, lines: [Line], now: Moment, record: Record?) -> Standing {
  require not lines.is_empty()
  claim every standing: Standing {
    is_worst(standing, policy, lines, now, record) == (standing == result)
  }

  judged = lines[line_to_judge(policy, lines, now, record)]
  worst = judged.standing(policy, now, record)
  prove every standing: Standing {
    has_standing(judged.laptop, standing, policy, now, record) == (standing == worst)
  }

  prove is_worst(worst, policy, lines, now, record)
  worst
}

// Unlike `==`, this goes by the order of their entries too, so one can stand in for the other.
fn are_same(record: Record, other: Record) -> Bool {
  claim if result { identical(record, other) }

  proof maps_go_by_entries()
  record == other
    and record.checks.keys() == other.checks.keys()
    and record.missed_updates.keys() == other.missed_updates.keys()
}

// The record that's left by each line that ties with the worst standing, in their order and
// without repeats, since each is then tried against all the lines.
fn records_of_worst(policy: Policy, lines: [Line], now: Moment, record: Record?) -> List<Record> {
  require not lines.is_empty()
  claim not result.is_empty()
  claim every next: Record {
    is_listed(next, result) == is_record_of_worst(next, policy, lines, now, record)
  }

  worst = worst_standing(policy, lines, now, record)
  tied = tied_lines(lines, now)
  prove every at, line in lines { tied.has(at) == is_tied(line, lines, now) }
  prove is_worst(worst, policy, lines, now, record)
  prove any i in tied { has_standing(lines[i].laptop, worst, policy, now, record) }
  var records = List<Record>()
  for done, at in tied {
    invariant not records.is_empty() or every i in tied[..done] {
      not has_standing(lines[i].laptop, worst, policy, now, record)
    }

    invariant every next: Record {
      is_listed(next, records) == any i in tied[..done] {
        has_standing(lines[i].laptop, worst, policy, now, record)
          and has_next_record(lines[i].laptop, next, policy, now, record)
      }
    }

    judgment = lines[at].judge(policy, now, record)
    if judgment.assessment.standing != worst { continue }
    if not records.any(other => are_same(other, judgment.record)) { records.push(judgment.record) }
  }

  records
}

// The record once it has taken in the line that would be judged without the leftovers.
// Returns none unless there are both leftovers and real lines.
pub fn record_after_real_lines(
  policy: Policy,
  lines: [Line],
  now: Moment,
  record: Record?,
) -> Record? {
  claim (result is not none)
    == ((any line in lines { is_from_future(line, now) })
      and any line in lines { not is_from_future(line, now) })
  claim if result is some(caught_up) {
    is_record_of_worst(caught_up, policy, real_lines(lines, now), now, record)
  }

  // No other such line would lead to a worse standing.
  claim every next: Record, standing: Standing, judged: Standing {
    if result is some(caught_up)
        and is_record_of_worst(next, policy, real_lines(lines, now), now, record)
        and is_worst(standing, policy, lines, now, next)
        and is_worst(judged, policy, lines, now, caught_up) {
      not is_worse(standing, judged)
    }
  }

  if not lines.any(line => is_leftover(line, now)) { return none }
  real = real_lines(lines, now)
  if real.is_empty() { return none }

  // Lines that tie with the same standing can leave different records. Taking the first would let
  // their order decide the laptop's standing, so this takes the first that leads to the worst.
  records = records_of_worst(policy, real, now, record)
  if records is [only] { return only }
  records.max_by(next => severity(worst_standing(policy, lines, now, next)))
}

// The order of a laptop's lines never changes its standing when its record first takes in a real
// line. For any one record, that's `order_is_ignored` in lines.stet.
pub proof fn order_is_ignored_with_leftovers(
  policy: Policy,
  lines: [Line],
  others: [Line],
  now: Moment,
  record: Record?,
) {
  require not lines.is_empty() and are_among(lines, others) and are_among(others, lines)
  claim if record_after_real_lines(policy, lines, now, record) returns caught_up
      and record_after_real_lines(policy, others, now, record) returns other_caught_up {
    (caught_up is none) == (other_caught_up is none)
  }

  claim if record_after_real_lines(policy, lines, now, record) returns caught_up
      and caught_up is some(next)
      and record_after_real_lines(policy, others, now, record) returns other_caught_up
      and other_caught_up is some(other_next)
      and worst_standing(policy, lines, now, next) returns judged
      and worst_standing(policy, others, now, other_next) returns other {
    judged == other
  }

  (real, other_real) = (real_lines(lines, now), real_lines(others, now))
  prove are_among(real, other_real) and are_among(other_real, real)
  order_keeps_worst(policy, lines, others, now)
  if record_after_real_lines(policy, lines, now, record) returns caught_up
      and record_after_real_lines(policy, others, now, record) returns other_caught_up {
    if caught_up is some(next) and other_caught_up is some(other_next) {
      order_keeps_records(next, policy, real, other_real, now, record)
      order_keeps_records(other_next, policy, other_real, real, now, record)
      if worst_standing(policy, lines, now, next) returns judged
          and worst_standing(policy, others, now, other_next) returns other {
        prove is_worst(judged, policy, others, now, next)
          and is_worst(other, policy, others, now, other_next)
      }
    }
  }
}

proof fn order_keeps_worst(policy: Policy, lines: [Line], others: [Line], now: Moment) {
  require are_among(lines, others) and are_among(others, lines)
  claim every standing: Standing, record: Record? {
    is_worst(standing, policy, lines, now, record)
      == is_worst(standing, policy, others, now, record)
  }
}

proof fn order_keeps_records(
  next: Record,
  policy: Policy,
  lines: [Line],
  others: [Line],
  now: Moment,
  record: Record?,
) {
  require are_among(lines, others) and are_among(others, lines)
  require is_record_of_worst(next, policy, lines, now, record)
  claim is_record_of_worst(next, policy, others, now, record)

  order_keeps_worst(policy, lines, others, now)
}
