// Chooses the line to judge, when a laptop is on more than one.
import standing { Laptop, Policy, Standing, assess }

pub data Line { number: Int, laptop: Laptop }

// Whether the first has a later report. One that has no report is older than any that has.
spec fn is_newer(line: Line, other: Line) -> Bool {
  line.laptop.report is some(report)
    and if other.laptop.report is some(other_report) {
      report.reported_at > other_report.reported_at
    }
}

spec fn is_worse(standing: Standing, other: Standing) -> Bool {
  match standing {
    :blocked => other is not :blocked
    :unknown => other is :in_grace | :compliant
    :in_grace => other is :compliant
    :compliant => false
  }
}

fn Line.reported_at(self) -> Moment? { @laptop.report?.reported_at }

// Returns the index of the line with the latest report. Of those that tie, it's the first with the
// worst standing.
pub fn line_to_judge(policy: Policy, lines: [Line], now: Moment) -> Int {
  require not lines.is_empty()
  claim 0 <= result < lines.size
  claim every line in lines { not is_newer(line, lines[result]) }
  claim every at, line in lines {
    if not is_newer(lines[result], line) {
      standing = assess(policy, line.laptop, now).standing
      judged = assess(policy, lines[result].laptop, now).standing
      is_worse(judged, standing) or (judged == standing and result <= at)
    }
  }

  latest = lines.filter_map(line => line.reported_at()).max()
  tied = List.filled_by(lines.size, at => at).filter(at => lines[at].reported_at() == latest)

  // Judging is slow, so a laptop is judged here only to break a tie.
  if tied is [only] { return only }
  tied.max_by(at => Int(assess(policy, lines[at].laptop, now).standing))
    else panic("some line is the latest")
}

// Whether each of these lines says the same as one of the others.
spec fn are_among(lines: [Line], others: [Line]) -> Bool {
  every line in lines {
    any other in others { identical(line.laptop, other.laptop) }
  }
}

// The order of a laptop's lines never changes its standing.
pub proof fn order_is_ignored(policy: Policy, lines: [Line], others: [Line], now: Moment) {
  require not lines.is_empty() and are_among(lines, others) and are_among(others, lines)
  claim if line_to_judge(policy, lines, now) returns at
      and line_to_judge(policy, others, now) returns other_at
      and assess(policy, lines[at].laptop, now) returns judged
      and assess(policy, others[other_at].laptop, now) returns other {
    judged.standing == other.standing
  }
}
