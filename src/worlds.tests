// Turns the model's small worlds into policies, laptops and records, and draws them for the tests
// in world_standings.tests, world_replacements.tests and world_fixes.tests.
import json
import random { Rng }
import ./assessments { Assessment, assess }
import ./definitions { Baseline, Check, Definition, Exception, Groups, Hours, Rule, Update }
import ./findings { Finding }
import ./helpers { january }
import ./judgments { Judgment, assess_with_record }
import ./laptops { Fact, Laptop, Name, Report }
import ./model { Need, Reading, Team, Topic, World, some_world, some_world_with_past, today }
import ./policies { Policy }
import ./records { Grace, Memory, Record }
import ./values { Expectation, Kind, Version }

table kind(topic: Topic) -> Kind {
  :lock or :password => :number
  :os                => :version
  :firewall          => :flag
  :wifi              => :choice
}

// These aren't in order as text. A policy and a report spell each one differently.
const required_versions: List<Text> = ["1.9.0", "1.9.1", "1.10", "02"]
const reported_versions: List<Text> = ["1.9", "1.9.01", "1.10.0.0", "2.0"]

fn version(number: Int) -> Version {
  Version.read(required_versions[number]) else panic("that's a version")
}

// One of these starts with another, and two differ only in case.
const choices: List<Text> = ["wpa", "wpa2", "WPA2"]

fn rule(need: Need) -> Rule {
  (low, high) = (need.allowed[0], need.allowed[need.allowed.size - 1])
  expected: Expectation = match kind(need.topic) {
    :flag => :equals(low == 1)
    :choice => :one_of(need.allowed.map(value => choices[value]))
    :version => :min_version(version(low))
    :number if low == 0 => :at_most(high)
    :number if high == need.topic.count - 1 => :at_least(low)
    :number => :between(low, high)
  }

  Rule { check: need.topic.name, expected }
}

fn groups(teams: [Team]) -> Groups? {
  if teams.is_empty() { return none }
  names: List<Name> = teams.map(team => team.name)
  names
}

fn hours(days: Int) -> Hours { days * 24 }

pub fn update_id(patch_id: Int) -> Name { "update {patch_id}" }

pub fn definition(world: World) -> Definition {
  var built = Definition { groups: Team.all.map(team => team.name), checks: [] }
  for topic, days in world.max_ages {
    built.checks.push(Check {
      id: topic.name,
      title: topic.name,
      kind: kind(topic),
      max_age_hours: hours(days),
      grace_hours: world.grace_days.get(topic).map(count => hours(count)),
    })
  }

  for index, layer in world.layers {
    built.baselines.push(Baseline {
      id: "baseline {index}",
      groups: groups(layer.teams),
      due: january(layer.due),
      max_age_hours: layer.max_age.map(hours),
      rules: layer.needs.map(rule),
    })
  }

  for patch in world.patches {
    built.updates.push(Update {
      id: update_id(patch.id),
      groups: groups(patch.teams),
      check: "os",
      version: version(patch.version),
      released: january(patch.released),
      due: january(patch.due),
      replaces: patch.replaces.map(update_id),
    })
  }

  for index, pass in world.passes {
    built.exceptions.push(Exception {
      id: "exception {index}",
      laptop: if pass.is_mine { "mine" } else { "other" },
      check: pass.topic.name,
      approved_by: "ann",
      starts: january(pass.starts),
      expires: january(pass.expires),
      safeguards: pass.safeguards.map(rule),
    })
  }

  built
}

pub fn spelled(topic: Topic, value: Int) -> json.Tree {
  match kind(topic) {
    :flag => :bool(value == 1)
    :number => json.from_int(value)
    :choice => :text(choices[value])
    :version => :text(reported_versions[value])
  }
}

fn fact(topic: Topic, reading: Reading) -> Fact {
  value: json.Tree = if reading.value is some(number) { spelled(topic, number) } else { :null }
  Fact { value, observed_at: january(reading.observed) }
}

pub fn laptop(world: World) -> Laptop {
  facts =
    Map.of_pairs(world.readings.map((topic, reading) => (copy topic.name, fact(topic, reading))))
  var names: List<Name> = world.teams.map(team => team.name)
  if world.has_stray_team { names.push("stray") }
  Laptop {
    id: "mine",
    groups: names,
    report: world.reported.map(day => Report { reported_at: january(day), facts }),
  }
}

pub fn record(world: World) -> Record {
  var checks = Map<Name, Memory>()
  for topic, past in world.pasts {
    checks[topic.name] = Memory {
      value: spelled(topic, past.value),
      is_passing: past.is_passing,
      grace: past.grace.map(((began, ends)) => Grace {
        began: january(began),
        ends: january(ends),
      }),
    }
  }

  Record {
    laptop: "mine",
    judged_at: january(today),
    reported_at: world.last_reported.map(january),
    checks,
    missed_updates: Set.of(world.recorded_misses.map(update_id)),
  }
}

pub fn judgment(world: World, now: Moment = january(today)) -> Judgment {
  assess_with_record(Policy(definition(world)), laptop(world), now, record(world))
}

pub fn assessed(world: World, now: Moment = january(today)) -> Assessment {
  if not world.has_record() { return assess(Policy(definition(world)), laptop(world), now) }
  judgment(world, now).assessment
}

pub fn topic_named(name: Str) -> Topic { Topic.from_name(name) else panic("each check is a topic") }

// These are found by trying each.
pub fn values_meeting(topic: Topic, expected: Expectation) -> List<Int> {
  topic.values().filter(value => {
    kind(topic).read(spelled(topic, value)) is some(reported) and expected.is_met_by(reported)
  })
}

// A test that calls this runs twice, and only the second time do its laptops have records.
pub fn each_way() -> Bool { each(false, true) }

pub fn drawn(has_record: Bool, edit rng: Rng) -> World {
  if has_record { some_world_with_past(edit rng) } else { some_world(edit rng) }
}

// Takes the same worlds in every run.
pub fn for_each_world(try_world: fn(World, edit Rng)) {
  has_record = each_way()
  var rng = random.new(2027)
  for _ in 0..3000 { try_world(drawn(has_record, edit rng), edit rng) }
}

// A higher number is worse, as the cases of Standing run from best to worst.
pub fn severity(finding: Finding) -> Int { Int(finding.status.standing) }
