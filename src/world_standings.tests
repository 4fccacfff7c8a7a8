// Compares the library's findings, standings and records with the model's, in many small worlds.
import json
import random
import ./findings { Finding, Status }
import ./helpers { january }
import ./judgments { assess_with_record }
import ./model { Team, Topic, World, some_patch, today }
import ./policies { Policy }
import ./records { Record }
import ./worlds {
  assessed, definition, drawn, each_way, for_each_world, judgment, laptop, record, severity,
  spelled, topic_named, update_id, values_meeting,
}

fn expect_updates_to_be_named(world: World, finding: Finding) {
  expect finding.required_by.filter(source => source.starts_with("update"))
    == world.named_patches().map(patch => update_id(patch.id))
  expect finding.unmet.map(unmet => unmet.source).filter(source => source.starts_with("update"))
    == world.broken_patches().sorted_by(patch => patch.due).map(patch => update_id(patch.id))
}

pub fn expect_agreement(world: World) {
  assessment = assessed(world)
  topics = world.topics()
  expect assessment.standing.name == world.standing()
  expect assessment.findings.map(finding => topic_named(finding.check)) == topics
  for finding in assessment.findings {
    topic = topic_named(finding.check)
    expect finding.status.name == world.status(topic, today)
    expect finding.deadline == world.deadline(topic).map(january)
    expect finding.unknown_at == world.unknown_on(topic).map(january)
    expect finding.unmet.map(unmet => unmet.due) == world.unmet_dues(topic).sorted().map(january)
    expect finding.freshness.name == world.freshness(topic)
    expect finding.grace_began == world.grace_began(topic).map(january)
    if world.judged(topic, world.grace(topic)) is some(value) {
      expect finding.reported == spelled(topic, value)
    }

    if topic is :os { expect_updates_to_be_named(world, finding) }
    passes = world.passes.filter(pass => pass.is_mine and pass.topic == topic)
    expect finding.exceptions.map(review => (review.state.name, review.expires))
      == passes.map(pass => (world.state(pass), january(pass.expires)))
    match finding.expected {
      some(expected) => expect values_meeting(topic, expected) == world.good_values(topic)
      none => expect world.good_values(topic).is_empty()
    }
  }

  expect judgment(world).record == record(world.saved())
  expect assessment.report_by == world.report_by().map(january)
  expect assessment.next_deadline?.at
    == topics.filter_map(topic => world.deadline(topic)).min().map(january)
}

test "the library agrees with the model, in worlds that reach every status of every kind" {
  var counts = Map<(Topic, Status), Int>()
  for_each_world((world, _) => {
    expect_agreement(world)
    for finding in assessed(world).findings {
      counts.increment((topic_named(finding.check), finding.status))
    }
  })

  for status in Status.all {
    expect Topic.all.sum(topic => counts[(topic, status)]) >= 100
    expect Topic.all.all(topic => counts[(topic, status)] >= 15)
  }
}

test "the library agrees with the model in new worlds" (seed: u32) {
  var rng = random.new(seed)
  expect_agreement(drawn(each_way(), edit rng))
}

test "a laptop doesn't lose its standing before its next report is needed, and then does" {
  for_each_world((world, _) => {
    assessment = assessed(world)
    if assessment.standing is :unknown | :blocked { return }
    expect assessment.report_by is not none
    warned = assessment.report_by else return

    // The times say nothing about updates that aren't out yet.
    var known = World { ..world, patches: world.patches.filter(patch => patch.released <= today) }
    if world.has_record() { known = known.saved() }
    expect warned > january(today)
    expect assessed(known, warned - 1us).standing is :compliant | :in_grace
    expect assessed(known, warned).standing is :unknown | :blocked
  })
}

test "judging again with the new record changes nothing" {
  for_each_world((world, _) => {
    first = judgment(world)
    stored = Record.from_json(json.encode(first.record))
    expect assess_with_record(Policy(definition(world)), laptop(world), january(today), stored)
      == first
  })
}

test "joining a group never improves a check" {
  for_each_world((world, _) => {
    joined = assessed(World { ..world, teams: copy Team.all }).findings
    for before in assessed(world).findings {
      after = joined.first_where(finding => finding.check == before.check)
        else panic("a check was dropped")
      expect severity(after) >= severity(before)
    }
  })
}

test "one more update never lifts a block or postpones its deadline" {
  for_each_world((world, rng) => {
    before = assessed(world)
    if before.standing is not :blocked { return }
    patch = some_patch(world.patches.size, edit rng)
    after = assessed(World { ..world, patches: world.patches + [patch] })
    expect after.standing == :blocked
    expect after.next_deadline is some(now)
      and before.next_deadline is some(then)
      and now.at <= then.at
  })
}
