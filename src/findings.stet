// Judges one check on one laptop.
import json { Json }
import ./definitions { Check }
import ./evidence { Evidence, Freshness }
import ./laptops { Laptop, Name }
import ./policies { Demand, Policy, are_demands }
import ./records { Grace, Record }
import ./slips { Basis, basis_for, first_due, is_shown }
import ./terms { Situation, meets }
import ./values { Expectation, Value, strictest }
import ./waivers { Review, Waiver, end_of_cover, waivers_for }

// These run from best to worst.
pub table Standing | label: Str {
  compliant        | "compliant"
  in_grace         | "in grace"
  unknown          | "unknown"
  blocked          | "blocked"
}

pub table Status | standing: Standing {
  passed         | :compliant
  waived         | :compliant
  in_grace       | :in_grace
  unknown        | :unknown
  overdue        | :blocked
}

pub data Finding {
  check: Name,
  status: Status,
  reported: json.Tree?,  // This is the value that was judged, which may be from the record.
  freshness: Freshness,
  expected: Expectation?,  // This is all the demands in one, or none if they contradict.
  required_by: List<Name>,
  unmet: List<Unmet>,    // The reported value breaks these demands. The earliest is first.
  deadline: Moment?,     // It has to be fixed before this, which has passed if it's overdue.
  unknown_at: Moment?,   // Without a new report, it turns unknown then.
  grace_began: Moment?,  // This is given if a grace has moved the date of a rule that's unmet.
  exceptions: List<Review>,
  is_only_kept: Bool = false,  // The value is from the record, and the report has no readable one.
  missed_updates: List<Name> = [],  // These are the updates in `unmet` that are due.
}

pub data Unmet { source: Name, expected: Expectation, due: Moment }

pub Finding is Json {
  writes_null = true
  skip is_only_kept
  skip missed_updates
}

// Whether a value was reported and meets every demand, fresh or not.
internal fn Finding.is_good(self) -> Bool {
  @freshness is not :missing | :unreadable and @unmet.is_empty()
}

// Whether these are the ids of just the updates that are missed on this check.
spec fn are_misses(ids: [Name], situation: Situation) -> Bool {
  every id: Name {
    ids.has(id) == any update in situation.definition.updates {
      update.id == id and situation.misses_update(update)
    }
  }
}

// Whether this says what the policy, the report and the record say about a check that applies.
internal spec fn Finding.describes(self, situation: Situation) -> Bool {
  value = situation.judged_value(situation.latest_grace())
  @check == situation.check.id
    and situation.has_status(@status)
    and situation.has_deadline(@deadline)
    and situation.is_target(@expected)
    and is_shown(situation.check, @reported, @freshness, value)
    and @unmet.is_empty() == not situation.needs_change()
    and @is_good() == situation.has_good_value()
    and are_misses(@missed_updates, situation)
}

// All that comes of judging a check, which is all that the next record is made from. A finding
// shows a grace only where it moves a date, but the record needs the latest in any case.
pub data Verdict { finding: Finding, grace: Grace? }

internal spec fn Verdict.describes(self, situation: Situation) -> Bool {
  @finding.describes(situation) and @grace == situation.latest_grace()
}

// All that the check's status depends on, at any moment.
data Case {
  basis: Basis,
  due: Moment?,  // This is the earliest deadline of the demands that the reported value breaks.
  waivers: List<Waiver>,
}

fn Case.status(self, moment: Moment) -> Status {
  is_fresh = @basis.evidence.is_fresh(moment)
  if is_fresh and @due is none { return :passed }
  if @waivers.any(waiver => waiver.is_active(moment)) { return :waived }
  due = @due else return :unknown
  if moment < due {
    return if is_fresh { :in_grace } else { :unknown }
  }

  if @waivers.any(waiver => waiver.covers(moment)) { :unknown } else { :overdue }
}

// A bad value has until it's due and no exception covers it. A value that isn't known has until the
// end of the exceptions that let it off.
fn Case.deadline(self, now: Moment) -> Moment? {
  claim if @status(now) is :overdue { result == @due }

  // A deadline that's still to come is the very moment at which a bad value would be overdue.
  claim if @status(now) is not :overdue and @due is not none {
    result is some(deadline)
      and deadline > now
      and @status(deadline) is :overdue
      and every moment: Moment {
        if now <= moment < deadline { @status(moment) is not :overdue }
      }
  }

  match (@status(now), @due) {
    (:overdue, some(due)) => due
    (_, some(due)) => end_of_cover(@waivers, max(due, now))
    (:waived, none) => end_of_cover(@waivers, now)
    (_, none) => none
  }
}

// The moments at which the status could turn unknown.
fn Case.turning_points(self) -> List<Moment> {
  var moments = @waivers.flat_map(waiver => waiver.turning_points())
  if @basis.evidence.stale_at() is some(stale_at) { moments.push(stale_at) }
  if @due is some(due) { moments.push(due) }
  moments
}

fn Case.unknown_at(self, now: Moment) -> Moment? {
  if @status(now) is :unknown { return none }
  @turning_points().filter(moment => moment > now and @status(moment) is :unknown).min()
}

// Whether this holds what the policy, the report and the record say about the check.
spec fn Case.is_about(self, situation: Situation) -> Bool {
  @basis.evidence.is_fresh(situation.now) == situation.has_fresh_value()
    and @waivers.any(waiver => waiver.is_active(situation.now)) == situation.is_excused()
    and (every moment: Moment {
      @waivers.any(waiver => waiver.covers(moment)) == situation.has_cover(moment)
    })
    and (if @due is some(first) { situation.breaks_demand(first) })
    and every due: Moment {
      if situation.breaks_demand(due) { @due is some(first) and first <= due }
    }
}

// The terms are tied to the code in these two lemmas, which keeps the proof of `judge` short.
proof fn status_is_right(case: Case, situation: Situation) {
  require case.is_about(situation)
  claim situation.has_status(case.status(situation.now))
}

proof fn deadline_is_right(case: Case, situation: Situation) {
  require case.is_about(situation)
  claim situation.has_deadline(case.deadline(situation.now))
}

// All the demands in one, or none if they contradict each other.
fn target(demands: [Demand]) -> Expectation? {
  require not demands.is_empty()
  claim every situation: Situation {
    if are_demands(demands, situation) { situation.is_target(result) }
  } by {
    prove every demand in demands {
      situation.is_demanded(none, demand.expected, demand.due_with(none))
    }

    // So the policy and this list allow the same values.
    prove every value: Value {
      situation.meets_demands(value) == every demand in demands { meets(value, demand.expected) }
    }
  }

  strictest(demands.map(demand => demand.expected))
}

// An update that was replaced too late is named only to a laptop that has missed it.
fn sources_to_name(demands: [Demand], evidence: Evidence, now: Moment) -> List<Name> {
  sources = demands.filter_map(demand => {
    if demand.is_replaced(now) and not evidence.breaks(demand.expected) { return none }
    demand.source
  })

  Set.of(sources).keys()
}

fn unmet_by_date(broken: [Demand], grace: Grace?) -> List<Unmet> {
  broken
    .map(demand => Unmet {
      source: demand.source,
      expected: demand.expected,
      due: demand.due_with(grace),
    })
    .sorted_by(unmet => unmet.due)
}

fn write_up(check: Check, demands: [Demand], take case: Case, now: Moment) -> Finding {
  spec judged = old case.basis.evidence
  claim result.unmet.is_empty() == not demands.any(demand => judged.breaks(demand.expected))
  claim every id: Name {
    result.missed_updates.has(id) == any demand in demands {
      demand.source == id and demand.is_missed_update(judged.value(), now)
    }
  }

  evidence = case.basis.evidence
  grace = case.basis.grace
  broken = demands.filter(demand => evidence.breaks(demand.expected))
  is_moved = broken.any(demand => demand.due_with(grace) != demand.due)
  Finding {
    check: check.id,
    status: case.status(now),
    freshness: evidence.freshness(now),
    expected: target(demands),
    required_by: sources_to_name(demands, evidence, now),
    unmet: unmet_by_date(broken, grace),
    deadline: case.deadline(now),
    unknown_at: case.unknown_at(now),
    grace_began: if is_moved { grace?.began } else { none },
    exceptions: case.waivers.map(waiver => waiver.review(now)),
    is_only_kept: case.basis.is_only_kept,
    missed_updates: broken.filter_map(demand => {
      if demand.is_missed_update(evidence.value(), now) { demand.source } else { none }
    }),
    reported: case.basis.shown,  // This comes last, so that it's moved and not copied.
  }
}

// Returns none if the check doesn't apply to this laptop.
pub fn judge(
  policy: Policy,
  check: Check,
  laptop: Laptop,
  now: Moment,
  record: Record? = none,
) -> Verdict? {
  spec situation = Situation { definition: policy.definition, laptop, record, check, now }
  claim (result is not none) == situation.applies()
  claim if result is some(verdict) { verdict.describes(situation) } by {
    // The search is slow to find these parts unless they're taken first.
    if result is some(verdict) {
      prove verdict.finding.unmet.is_empty() == not situation.needs_change()
      prove verdict.finding.is_good() == situation.has_good_value()
      prove are_misses(verdict.finding.missed_updates, situation)
    }
  }

  demands = policy.demands_on(check, laptop, now, record)
  if demands.is_empty() { return none }

  basis = basis_for(policy, check, laptop, now, record, demands)
  due = first_due(basis.evidence, demands, basis.grace)
  case = Case { basis, due, waivers: waivers_for(policy, check, laptop) }
  proof status_is_right(case, situation)
  proof deadline_is_right(case, situation)

  Verdict { grace: case.basis.grace, finding: write_up(check, demands, case, now) }
}
