// A valid policy, and what it asks of each laptop.
import json
import ./definitions { Baseline, Check, Definition, Groups, Hours, Rule }
import ./laptops { Laptop, Name }
import ./values { Expectation }

// One thing that's asked of some laptops. Layers never override each other: each demand keeps its
// own deadline, so that adding one can't loosen or postpone another.
pub data Demand {
  source: Name,  // This is the id of the baseline.
  check: Name,
  groups: Groups?,
  expected: Expectation,
  due: Moment,
}

pub type Policy { pub readonly definition: Definition, demands_by_check: Map<Name, List<Demand>> }

// Fails with a definitions.Problem.
pub fn Policy.new(take definition: Definition) -> Policy {
  definition.validate()
  demands_by_check = all_demands(definition).group_by(demand => demand.check)
  Policy { definition, demands_by_check }
}

// Fails with a json.Error or a definitions.Problem.
pub fn Policy.from_json(source: [u8]) -> Policy { Policy(json.decode_strict<Definition>(source)) }

fn demand_of_rule(baseline: Baseline, rule: Rule) -> Demand {
  Demand {
    source: baseline.id,
    check: rule.check,
    groups: baseline.groups,
    expected: rule.expected,
    due: baseline.due,
  }
}

fn all_demands(definition: Definition) -> List<Demand> {
  definition.baselines.flat_map(
    baseline => baseline.rules.map(rule => demand_of_rule(baseline, rule))
  )
}

fn is_in(laptop: Laptop, groups: Groups?) -> Bool {
  named = groups else return true
  named.any(group => laptop.groups.has(group))
}

// The check applies to the laptop if there are any.
pub fn Policy.demands_on(self, check: Check, laptop: Laptop) -> List<Demand> {
  demands = @demands_by_check.get(check.id) else return []
  demands.filter(demand => is_in(laptop, demand.groups))
}

// The shortest of the check's own age limit and those of the laptop's baselines.
pub fn Policy.max_age(self, check: Check, laptop: Laptop) -> Duration {
  var hours: Hours = check.max_age_hours
  for baseline in @definition.baselines {
    if baseline.max_age_hours is some(limit) and is_in(laptop, baseline.groups) {
      hours = min(hours, limit)
    }
  }

  1h * hours
}
