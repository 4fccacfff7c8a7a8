// Runs the library on many of the model's small worlds.
import json
import random { Rng }
import ./assessments { Assessment, assess }
import ./definitions { Baseline, Check, Definition, Exception, Groups, Hours, Rule, Update }
import ./findings { Standing, Status }
import ./helpers { january }
import ./laptops { Fact, Laptop, Name, Report }
import ./model { Need, Reading, Team, Topic, World, some_patch, some_world, today }
import ./policies { Policy }
import ./values { Expectation, Kind, Version }

table kind(topic: Topic) -> Kind {
  :lock or :password => :number
  :os                => :version
  :firewall          => :flag
  :wifi              => :choice
}

// These aren't in order as text. A policy and a report spell each one differently.
const required_versions: List<Text> = ["1.9.0", "1.9.1", "1.10", "02"]
const reported_versions: List<Text> = ["1.9", "1.9.01", "1.10.0.0", "2.0"]

fn version(number: Int) -> Version {
  Version.read(required_versions[number]) else panic("that's a version")
}

// One of these starts with another, and two differ only in case.
const choices: List<Text> = ["wpa", "wpa2", "WPA2"]

fn rule(need: Need) -> Rule {
  (low, high) = (need.allowed[0], need.allowed[need.allowed.size - 1])
  expected: Expectation = match kind(need.topic) {
    :flag => :equals(low == 1)
    :choice => :one_of(need.allowed.map(value => choices[value]))
    :version => :min_version(version(low))
    :number if low == 0 => :at_most(high)
    :number if high == need.topic.count - 1 => :at_least(low)
    :number => :between(low, high)
  }

  Rule { check: need.topic.name, expected }
}

fn groups(teams: [Team]) -> Groups? {
  if teams.is_empty() { return none }
  names: List<Name> = teams.map(team => team.name)
  names
}

fn hours(days: Int) -> Hours { days * 24 }

fn definition(world: World) -> Definition {
  var built = Definition { groups: Team.all.map(team => team.name), checks: [] }
  for topic, days in world.max_ages {
    built.checks.push(Check {
      id: topic.name,
      title: topic.name,
      kind: kind(topic),
      max_age_hours: hours(days),
    })
  }

  for index, layer in world.layers {
    built.baselines.push(Baseline {
      id: "baseline {index}",
      groups: groups(layer.teams),
      due: january(layer.due),
      max_age_hours: layer.max_age.map(hours),
      rules: layer.needs.map(rule),
    })
  }

  for index, patch in world.patches {
    built.updates.push(Update {
      id: "update {index}",
      groups: groups(patch.teams),
      check: "os",
      version: version(patch.version),
      released: january(patch.released),
      due: january(patch.due),
    })
  }

  for index, pass in world.passes {
    built.exceptions.push(Exception {
      id: "exception {index}",
      laptop: if pass.is_mine { "mine" } else { "other" },
      check: pass.topic.name,
      approved_by: "ann",
      starts: january(pass.starts),
      expires: january(pass.expires),
      safeguards: pass.safeguards.map(rule),
    })
  }

  built
}

fn spelled(topic: Topic, value: Int) -> json.Tree {
  match kind(topic) {
    :flag => :bool(value == 1)
    :number => json.from_int(value)
    :choice => :text(choices[value])
    :version => :text(reported_versions[value])
  }
}

fn fact(topic: Topic, reading: Reading) -> Fact {
  value: json.Tree = if reading.value is some(number) { spelled(topic, number) } else { :null }
  Fact { value, observed_at: january(reading.observed) }
}

fn assessed(world: World, now: Moment = january(today)) -> Assessment {
  facts =
    Map.of_pairs(world.readings.map((topic, reading) => (copy topic.name, fact(topic, reading))))
  var names: List<Name> = world.teams.map(team => team.name)
  if world.has_stray_team { names.push("stray") }
  laptop = Laptop {
    id: "mine",
    groups: names,
    report: world.reported.map(day => Report { reported_at: january(day), facts }),
  }

  assess(Policy(definition(world)), laptop, now)
}

fn topic_named(name: Str) -> Topic { Topic.from_name(name) else panic("each check is a topic") }

// These are found by trying each.
fn values_meeting(topic: Topic, expected: Expectation) -> List<Int> {
  topic.values().filter(value => {
    kind(topic).read(spelled(topic, value)) is some(reported) and expected.is_met_by(reported)
  })
}

fn expect_agreement(world: World) {
  assessment = assessed(world)
  topics = world.topics()
  expect assessment.standing.name == world.standing()
  expect assessment.findings.map(finding => topic_named(finding.check)) == topics
  for finding in assessment.findings {
    topic = topic_named(finding.check)
    expect finding.status.name == world.status(topic, today)
    expect finding.deadline == world.deadline(topic).map(january)
    expect finding.unknown_at == world.unknown_on(topic).map(january)
    expect finding.unmet.map(unmet => unmet.due) == world.missed(topic).sorted().map(january)
    match finding.expected {
      some(expected) => expect values_meeting(topic, expected) == world.good_values(topic)
      none => expect world.good_values(topic).is_empty()
    }
  }

  expect assessment.next_deadline?.at
    == topics.filter_map(topic => world.deadline(topic)).min().map(january)
}

// Takes the same worlds in every run.
fn for_each_world(try_world: fn(World, edit Rng)) {
  var rng = random.new(2027)
  for _ in 0..3000 { try_world(some_world(edit rng), edit rng) }
}

test "the library agrees with the model, in worlds that reach every status of every kind" {
  var counts = Map<(Topic, Status), Int>()
  for_each_world((world, _) => {
    expect_agreement(world)
    for finding in assessed(world).findings {
      counts.increment((topic_named(finding.check), finding.status))
    }
  })

  for status in Status.all {
    expect Topic.all.sum(topic => counts[(topic, status)]) >= 100
    expect Topic.all.all(topic => counts[(topic, status)] >= 15)
  }
}

test "the library agrees with the model in new worlds" (seed: u32) {
  var rng = random.new(seed)
  expect_agreement(some_world(edit rng))
}

test "a laptop doesn't lose its standing before the times that it was given" {
  for_each_world((world, _) => {
    assessment = assessed(world)
    if assessment.standing is :unknown | :blocked { return }
    warned = [assessment.next_deadline?.at, assessment.report_by].filter_map(moment => moment).min()
      else panic("every report goes stale")

    // The times say nothing about updates that aren't out yet.
    known = World { ..world, patches: world.patches.filter(patch => patch.released <= today) }
    expect warned > january(today)
    expect assessed(known, warned - 1us).standing is :compliant | :in_grace
    expect assessed(known, warned).standing is :unknown | :blocked
  })
}

test "joining a group never improves a check" {
  for_each_world((world, _) => {
    joined = assessed(World { ..world, teams: copy Team.all }).findings
    for before in assessed(world).findings {
      after = joined.first_where(finding => finding.check == before.check)
        else panic("a check was dropped")
      expect Int(after.status.standing) >= Int(before.status.standing)
    }
  })
}

test "one more update never lifts a block or postpones its deadline" {
  for_each_world((world, rng) => {
    before = assessed(world)
    if before.standing is not :blocked { return }
    after = assessed(World { ..world, patches: world.patches + [some_patch(edit rng)] })
    expect after.standing == :blocked
    expect after.next_deadline is some(now)
      and before.next_deadline is some(then)
      and now.at <= then.at
  })
}

// Does what each fix says, touching no other fact, and sends the report today. Returns none if that
// takes IT. A fact that's asked for is given the value that its finding expects, if it has one.
fn after_fixes(take world: World) -> World? {
  assessment = assessed(world)
  var fixed = World { ..world, reported: today }
  if world.reported is none { fixed.readings.clear() }
  var changes = List<Rule>()
  for fix in assessment.fixes {
    match fix.action {
      :change(wanted) => changes.push(wanted)
      :restore_safeguard(_) => {}  // That's another way to the same end.
      :send_report(facts) => for check in facts.checks {
        fixed.readings[topic_named(check)] = Reading {
          value: fixed.readings.get(topic_named(check))?.value else 0,
          observed: today,
        }

        finding = assessment.findings.first_where(found => found.check == check) else continue
        changes.push(Rule { check, expected: try finding.expected })
      }
      :resolve_conflict(_) | :review_groups => return none
    }
  }

  for wanted in changes {
    fixed.readings[topic_named(wanted.check)] = Reading {
      value: values_meeting(topic_named(wanted.check), wanted.expected)[0],
      observed: today,
    }
  }

  fixed
}

test "doing the fixes makes a laptop compliant" {
  var repaired = 0
  for_each_world((world, _) => {
    after = assessed(after_fixes(world) else return)
    expect after.standing == :compliant and after.fixes == []
    if assessed(world).standing is not :compliant { repaired += 1 }
  })

  expect repaired >= 1000
}

test "fixes are in order, and the next deadline has one" {
  for_each_world((world, _) => {
    assessment = assessed(world)
    expect assessment.fixes.map(fix => fix.deadline else january(today)).is_sorted()
    expect assessment.fixes.filter_map(fix => fix.deadline).min() == assessment.next_deadline?.at
  })
}
