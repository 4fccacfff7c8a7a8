// How a laptop's record bears on a check whose value has gone bad.
import json
import ./definitions { Check }
import ./evidence { Evidence, Freshness, gather }
import ./laptops { Laptop }
import ./policies { Demand, Policy, are_demands }
import ./records { Grace, Memory, Record }
import ./terms { Situation }
import ./values { Value }

pub const days_between_graces = 30

// Whether these hold what the policy, the report and the record say about the check.
spec fn are_about(
  situation: Situation,
  check: Check,
  demands: [Demand],
  reported: Evidence,
  memory: Memory?,
  now: Moment,
) -> Bool {
  check == situation.check
    and now == situation.now
    and are_demands(demands, situation)
    and reported.value() == situation.reported_value()
    and reported.is_fresh(now) == situation.has_fresh_value()
    and identical(memory, situation.memory())
}

// The earliest deadline of the demands that the value breaks.
pub fn first_due(evidence: Evidence, demands: [Demand], grace: Grace?) -> Moment? {
  claim every situation: Situation {
    if are_demands(demands, situation) {
      situation.is_first_broken(grace, evidence.value(), result)
    }
  }

  demands
    .filter_map(demand => if evidence.breaks(demand.expected) {
      demand.due_with(grace)
    } else {
      none
    })
    .min()
}

// Returns the kept value if the check is to be judged by it, and none if by the report's own.
fn recall(
  check: Check,
  demands: [Demand],
  reported: Evidence,
  memory: Memory?,
  grace: Grace?,
  now: Moment,
) -> Evidence? {
  claim if result is some(evidence) {
    evidence is :kept(value) and memory is some(kept) and check.kind.read(kept.value) == value
  }

  claim every situation: Situation {
    if are_about(situation, check, demands, reported, memory, now) {
      (result is not none) == situation.is_recalled(grace)
        and (result else reported).value() == situation.judged_value(grace)
    }
  }

  if reported.is_fresh(now) { return none }
  kept = Evidence.kept(try check.kind.read((try memory).value))
  due = try first_due(kept, demands, grace)
  if first_due(reported, demands, grace) is some(own) and own <= due { none } else { kept }
}

// Returns none unless a grace begins now.
fn new_grace(
  check: Check,
  demands: [Demand],
  reported: Evidence,
  memory: Memory?,
  now: Moment,
) -> Grace? {
  claim every situation: Situation {
    if are_about(situation, check, demands, reported, memory, now) {
      (result else situation.kept_grace()) == situation.latest_grace()
    }
  }

  ends = now + 1h * try check.grace_hours
  if not (try memory).is_passing { return none }
  earlier = memory?.grace
  if earlier is some(grace) and now - grace.began < 24h * days_between_graces { return none }

  evidence = recall(check, demands, reported, memory, earlier, now) else reported
  has_slipped = demands.any(demand => {
    demand.is_rule() and demand.due_with(earlier) < ends and evidence.breaks(demand.expected)
  })

  if has_slipped { Grace { began: now, ends } } else { none }
}

// What a check is judged by, once the record has had its say.
pub data Basis {
  grace: Grace?,  // This is the latest, which may begin now.
  evidence: Evidence,
  shown: json.Tree?,   // This is the value as it was reported or kept, even if it's unreadable.
  is_only_kept: Bool,  // The value is from the record, and the report has no readable one.
}

// The grace is settled first, since which value is judged goes by the dates as it moves them.
pub fn basis_for(
  policy: Policy,
  check: Check,
  laptop: Laptop,
  now: Moment,
  record: Record?,
  demands: [Demand],
) -> Basis {
  spec situation = Situation { definition: policy.definition, laptop, record, check, now }
  claim if are_demands(demands, situation) {
    result.grace == situation.latest_grace()
      and result.evidence.value() == situation.judged_value(result.grace)
      and result.evidence.is_fresh(now) == situation.has_fresh_value()
  }

  claim is_shown(check, result.shown, result.evidence.freshness(now), result.evidence.value())

  reported = gather(policy, check, laptop)
  memory = record?.checks.get(check.id)
  grace = new_grace(check, demands, reported, memory, now) else memory?.grace
  recalled = recall(check, demands, reported, memory, grace, now)
  is_only_kept = recalled is not none and reported is :missing | :unreadable
  shown = if recalled is none { laptop.fact(check.id)?.value } else { memory?.value }
  Basis { grace, shown, is_only_kept, evidence: recalled else reported }
}

// Whether what's shown reads as this value, or with none, is missing or unreadable.
pub spec fn is_shown(check: Check, shown: json.Tree?, freshness: Freshness, value: Value?) -> Bool {
  if freshness is not :unreadable and shown is some(tree) {
    value is not none and check.kind.read(tree) == value
  } else {
    value is none
  }
}
