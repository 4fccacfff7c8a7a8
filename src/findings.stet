// Judges one check on one laptop.
import json { Json }
import ./definitions { Check }
import ./evidence { Evidence, Freshness, gather }
import ./laptops { Laptop, Name }
import ./policies { Policy }
import ./values { Expectation, strictest }

pub table Standing | severity: Int | label: Str {
  compliant        | 0             | "compliant"
  in_grace         | 1             | "in grace"
  unknown          | 2             | "unknown"
  blocked          | 3             | "blocked"
}

pub table Status | standing: Standing {
  passed         | :compliant
  in_grace       | :in_grace
  unknown        | :unknown
  overdue        | :blocked
}

pub data Finding {
  check: Name,
  status: Status,
  reported: json.Tree?,
  freshness: Freshness,
  expected: Expectation?,  // This is all the demands in one, or none if they contradict each other.
  required_by: List<Name>,
  unmet: List<Unmet>,   // These are the demands that the reported value breaks, earliest first.
  deadline: Moment?,    // It has to be fixed before this, which has passed if it's overdue.
  unknown_at: Moment?,  // Without a new report, it turns unknown then.
}

pub data Unmet { source: Name, expected: Expectation, due: Moment }

pub Finding is Json { writes_null = true }

// All that the check's status depends on, at any moment.
data Case {
  evidence: Evidence,
  due: Moment?,  // This is the earliest deadline of the demands that the reported value breaks.
}

fn Case.status(self, moment: Moment) -> Status {
  if @due is some(due) and due <= moment { return :overdue }
  if not @evidence.is_fresh(moment) { return :unknown }
  if @due is none { :passed } else { :in_grace }
}

// The moments at which the status could turn unknown.
fn Case.turning_points(self) -> List<Moment> {
  if @evidence is :dated(_, fresh) { [fresh.until] } else { [] }
}

fn Case.unknown_at(self, now: Moment) -> Moment? {
  if @status(now) is :unknown { return none }
  @turning_points().filter(moment => moment > now and @status(moment) is :unknown).min()
}

// Returns none if the check doesn't apply to this laptop.
pub fn judge(policy: Policy, check: Check, laptop: Laptop, now: Moment) -> Finding? {
  demands = policy.demands_on(check, laptop, now)
  if demands.is_empty() { return none }

  evidence = gather(laptop, check, policy.max_age(check, laptop))
  broken = demands.filter(demand => evidence.breaks(demand.expected))
  case = Case { evidence, due: broken.map(demand => demand.due).min() }
  Finding {
    check: check.id,
    status: case.status(now),
    reported: laptop.fact(check.id)?.value,
    freshness: evidence.freshness(now),
    expected: strictest(demands.map(demand => demand.expected)),
    required_by: Set.of(demands.map(demand => demand.source)).keys(),
    unmet: broken
      .map(demand => Unmet { source: demand.source, expected: demand.expected, due: demand.due })
      .sorted_by(unmet => unmet.due),
    deadline: case.due,
    unknown_at: case.unknown_at(now),
  }
}
