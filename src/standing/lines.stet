// Chooses the line to judge, when a laptop is on more than one.
import standing { Judgment, Laptop, Policy, Record, Standing, assess_with_record }

pub data Line { number: Int, laptop: Laptop }

// Whether the first has a later report. One that has no report is older than any that has.
spec fn is_newer(line: Line, other: Line) -> Bool {
  line.laptop.report is some(report)
    and if other.laptop.report is some(other_report) {
      report.reported_at > other_report.reported_at
    }
}

pub spec fn is_from_future(line: Line, now: Moment) -> Bool {
  line.laptop.report is some(report) and report.reported_at > now
}

// Whether no line is newer than this one, or it has a report and only lines from the future are.
pub spec fn is_tied(line: Line, lines: [Line], now: Moment) -> Bool {
  every other in lines {
    if is_newer(other, line) {
      line.laptop.report is not none and is_from_future(other, now)
    }
  }
}

pub spec fn is_worse(standing: Standing, other: Standing) -> Bool {
  match standing {
    :blocked => other is not :blocked
    :unknown => other is :in_grace | :compliant
    :in_grace => other is :compliant
    :compliant => false
  }
}

// A higher number is worse.
pub table severity(standing: Standing) -> Int {
  :compliant => 0
  :in_grace  => 1
  :unknown   => 2
  :blocked   => 3
}

fn Line.reported_at(self) -> Moment? { @laptop.report?.reported_at }

pub fn Line.judge(self, policy: Policy, now: Moment, record: Record?) -> Judgment {
  claim assess_with_record(policy, @laptop, now, record) returns judgment
    and identical(result, judgment)

  assess_with_record(policy, @laptop, now, record) catch _ {
    panic("each line was checked against its record when it was read")
  }
}

pub fn Line.standing(self, policy: Policy, now: Moment, record: Record?) -> Standing {
  claim result == assess_with_record(policy, @laptop, now, record).assessment.standing

  @judge(policy, now, record).assessment.standing
}

// The indexes of the lines with the latest report. Those from the future tie with each other, and
// with the latest that isn't.
pub fn tied_lines(lines: [Line], now: Moment) -> List<Int> {
  has_report = lines.any(line => line.laptop.report is not none)
  latest = lines.filter_map(line => line.reported_at()).filter(sent => sent <= now).max()
  List.filled_by(lines.size, at => at).filter(at => match lines[at].reported_at() {
    some(sent) => sent > now or sent == latest
    none => not has_report
  })
}

// Of the lines that tie, returns the index of the first with the worst standing.
pub fn line_to_judge(policy: Policy, lines: [Line], now: Moment, record: Record?) -> Int {
  require not lines.is_empty()
  claim 0 <= result < lines.size
  claim is_tied(lines[result], lines, now)
  claim every at, line in lines {
    if is_tied(line, lines, now) {
      standing = line.standing(policy, now, record)
      judged = lines[result].standing(policy, now, record)
      is_worse(judged, standing) or (judged == standing and result <= at)
    }
  }

  // Judging is slow, so a laptop is judged here only to break a tie.
  tied = tied_lines(lines, now)
  prove every at, line in lines { tied.has(at) == is_tied(line, lines, now) }
  if tied is [only] { return only }
  tied.max_by(at => severity(lines[at].standing(policy, now, record)))
    else panic("some line is the latest")
}

// Whether each of these lines says the same as one of the others.
pub spec fn are_among(lines: [Line], others: [Line]) -> Bool {
  every line in lines {
    any other in others { identical(line.laptop, other.laptop) }
  }
}

// The order of a laptop's lines never changes its standing.
pub proof fn order_is_ignored(
  policy: Policy,
  lines: [Line],
  others: [Line],
  now: Moment,
  record: Record?,
) {
  require not lines.is_empty() and are_among(lines, others) and are_among(others, lines)
  claim if line_to_judge(policy, lines, now, record) returns at
      and line_to_judge(policy, others, now, record) returns other_at
      and lines[at].standing(policy, now, record) returns judged
      and others[other_at].standing(policy, now, record) returns other {
    judged == other
  }

  // Each of the two lines that are chosen also ties among the lines in the other order.
  if line_to_judge(policy, lines, now, record) returns at
      and line_to_judge(policy, others, now, record) returns other_at {
    prove any twin in others {
      identical(twin.laptop, lines[at].laptop) and is_tied(twin, others, now)
    }

    prove any twin in lines {
      identical(twin.laptop, others[other_at].laptop) and is_tied(twin, lines, now)
    }
  }
}
