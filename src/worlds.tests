// Runs the library on many of the model's small worlds.
import json
import random { Rng }
import ./assessments { Assessment, assess }
import ./definitions { Baseline, Check, Definition, Exception, Groups, Hours, Rule, Update }
import ./findings { Standing, Status }
import ./helpers { january }
import ./laptops { Fact, Laptop, Report }
import ./model { Need, Reading, Team, Topic, World, some_patch, some_world, today, top_value }
import ./policies { Policy }
import ./values { Expectation, Version }

// These run from 1.8 to 1.11, which isn't their order as text.
fn version(number: Int) -> Version {
  Version.read("1.{8 + number}") else panic("that's a version")
}

fn rule(need: Need) -> Rule {
  expected: Expectation = if need.topic is :os {
    :min_version(version(need.low))
  } else if need.low == 0 {
    :at_most(need.high)
  } else if need.high == top_value {
    :at_least(need.low)
  } else {
    :between(need.low, need.high)
  }

  Rule { check: need.topic.name, expected }
}

fn groups(team: Team?) -> Groups? { [(try team).name] }

fn hours(days: Int) -> Hours { days * 24 }

fn definition(world: World) -> Definition {
  var built = Definition { groups: ["red", "blue"], checks: [] }
  for topic, days in world.max_ages {
    built.checks.push(Check {
      id: topic.name,
      title: topic.name,
      kind: if topic is :os { :version } else { :number },
      max_age_hours: hours(days),
    })
  }

  for index, layer in world.layers {
    built.baselines.push(Baseline {
      id: "baseline {index}",
      groups: groups(layer.team),
      due: january(layer.due),
      max_age_hours: layer.max_age.map(hours),
      rules: layer.needs.map(rule),
    })
  }

  for index, patch in world.patches {
    built.updates.push(Update {
      id: "update {index}",
      groups: groups(patch.team),
      check: "os",
      version: version(patch.version),
      released: january(patch.released),
      due: january(patch.due),
    })
  }

  for index, pass in world.passes {
    built.exceptions.push(Exception {
      id: "exception {index}",
      laptop: if pass.is_mine { "mine" } else { "other" },
      check: pass.topic.name,
      approved_by: "ann",
      starts: january(pass.starts),
      expires: january(pass.expires),
      safeguards: pass.safeguards.map(rule),
    })
  }

  built
}

fn fact(topic: Topic, reading: Reading) -> Fact {
  value: json.Tree = match reading.value {
    some(number) if topic is :os => :text("{version(number)}")
    some(number) => json.from_int(number)
    none => :null
  }

  Fact { value, observed_at: january(reading.observed) }
}

fn assessed(world: World, now: Moment = january(today)) -> Assessment {
  facts =
    Map.of_pairs(world.readings.map((topic, reading) => (copy topic.name, fact(topic, reading))))
  laptop = Laptop {
    id: "mine",
    groups: world.teams.map(team => team.name),
    report: world.reported.map(day => Report { reported_at: january(day), facts }),
  }

  assess(Policy(definition(world)), laptop, now)
}

fn expect_agreement(world: World) {
  assessment = assessed(world)
  topics = world.topics()
  expect assessment.standing.name == world.standing()
  expect assessment.findings.map(finding => topic_named(finding.check)) == topics
  for index, finding in assessment.findings {
    expect finding.status.name == world.status(topics[index], today)
    expect finding.deadline == world.deadline(topics[index]).map(january)
    expect finding.unknown_at == world.unknown_on(topics[index]).map(january)
  }

  expect assessment.next_deadline?.at
    == topics.filter_map(topic => world.deadline(topic)).min().map(january)
}

// Takes the same worlds in every run.
fn for_each_world(try_world: fn(World, edit Rng)) {
  var rng = random.new(2027)
  for _ in 0..3000 { try_world(some_world(edit rng), edit rng) }
}

test "the library agrees with the model, in worlds that reach every status" {
  var counts = Map<Status, Int>()
  for_each_world((world, _) => {
    expect_agreement(world)
    for finding in assessed(world).findings { counts.increment(finding.status) }
  })

  expect Status.all.all(status => counts[status] >= 100)
}

test "the library agrees with the model in new worlds" (seed: u32) {
  var rng = random.new(seed)
  expect_agreement(some_world(edit rng))
}

test "a laptop doesn't lose its standing before the times that it was given" {
  for_each_world((world, _) => {
    assessment = assessed(world)
    if assessment.standing is :unknown | :blocked { return }
    warned = [assessment.next_deadline?.at, assessment.report_by].filter_map(moment => moment).min()
      else panic("every report goes stale")

    // The times say nothing about updates that aren't out yet.
    known = World { ..world, patches: world.patches.filter(patch => patch.released <= today) }
    expect warned > january(today)
    expect assessed(known, warned - 1us).standing is :compliant | :in_grace
    expect assessed(known, warned).standing is :unknown | :blocked
  })
}

test "joining a group never improves a check" {
  for_each_world((world, _) => {
    joined = assessed(World { ..world, teams: [:red, :blue] }).findings
    for before in assessed(world).findings {
      after = joined.first_where(finding => finding.check == before.check)
        else panic("a check was dropped")
      expect Int(after.status.standing) >= Int(before.status.standing)
    }
  })
}

test "one more update never lifts a block or postpones its deadline" {
  for_each_world((world, rng) => {
    before = assessed(world)
    if before.standing is not :blocked { return }
    after = assessed(World { ..world, patches: world.patches + [some_patch(edit rng)] })
    expect after.standing == :blocked
    expect after.next_deadline is some(now)
      and before.next_deadline is some(then)
      and now.at <= then.at
  })
}

// A value that meets the rule, found by trying each.
fn value_for(wanted: Rule) -> Int {
  for number in 0..=top_value {
    if wanted.expected.is_met_by(:number(number)) { return number }
    if wanted.expected.is_met_by(:version(version(number))) { return number }
  }

  panic("a fix asks for something possible")
}

fn topic_named(name: Str) -> Topic { Topic.from_name(name) else panic("a fix names a check") }

// Does what each fix says, touching no other fact, and sends the report today. Returns none if that
// takes IT. A fact that's asked for is given the value that its finding expects, if it has one.
fn after_fixes(take world: World) -> World? {
  assessment = assessed(world)
  var fixed = World { ..world, reported: today }
  if world.reported is none { fixed.readings.clear() }
  var changes = List<Rule>()
  for fix in assessment.fixes {
    match fix.action {
      :change(wanted) => changes.push(wanted)
      :restore_safeguard(_) => {}  // That's another way to the same end.
      :send_report(facts) => for check in facts.checks {
        fixed.readings[topic_named(check)] = Reading {
          value: fixed.readings.get(topic_named(check))?.value else 0,
          observed: today,
        }

        finding = assessment.findings.first_where(found => found.check == check) else continue
        changes.push(Rule { check, expected: try finding.expected })
      }
      :resolve_conflict(_) | :review_groups => return none
    }
  }

  for wanted in changes {
    fixed.readings[topic_named(wanted.check)] = Reading {
      value: value_for(wanted),
      observed: today,
    }
  }

  fixed
}

test "doing the fixes makes a laptop compliant" {
  var repaired = 0
  for_each_world((world, _) => {
    after = assessed(after_fixes(world) else return)
    expect after.standing == :compliant and after.fixes == []
    if assessed(world).standing is not :compliant { repaired += 1 }
  })

  expect repaired >= 1000
}

test "fixes are in order, and the next deadline has one" {
  for_each_world((world, _) => {
    assessment = assessed(world)
    expect assessment.fixes.map(fix => fix.deadline else january(today)).is_sorted()
    expect assessment.fixes.filter_map(fix => fix.deadline).min() == assessment.next_deadline?.at
  })
}
