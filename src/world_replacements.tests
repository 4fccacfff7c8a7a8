// Tries updates that replace others, in many of the model's small worlds.
import json
import random { Rng }
import ./helpers { january }
import ./judgments { assess_with_record }
import ./laptops { Name }
import ./model { Patch, Reading, Topic, World, last_day, today }
import ./policies { Policy }
import ./records { Record }
import ./world_standings { expect_agreement }
import ./worlds { assessed, definition, drawn, each_way, judgment, laptop, update_id }

// Few worlds have a patch that's replaced, now or later, so this skips the rest.
fn for_each_world_with_replacement(try_world: fn(World)) {
  has_record = each_way()
  var rng = random.new(2027), tried = 0
  while tried < 2000 {
    world = drawn(has_record, edit rng)
    if not world.patches.any(patch => world.is_replaced(patch, last_day)) { continue }
    try_world(world)
    tried += 1
  }
}

test "the library agrees with the model on updates that are replaced in time, and too late" {
  var in_time = 0, too_late = 0
  for_each_world_with_replacement(world => {
    expect_agreement(world)
    if world.unmet_dues(:os) != without_replacing(world).unmet_dues(:os) { in_time += 1 }
    if world.broken_patches().any(patch => world.is_replaced(patch, today)) { too_late += 1 }
  })

  expect in_time >= 50 and too_late >= 25
}

fn without_replacing(world: World) -> World {
  World { ..world, patches: world.patches.map(patch => Patch { ..patch, replaces: [] }) }
}

test "before its release, an update changes nothing in the assessment or the record" {
  for_each_world_with_replacement(world => {
    released = world.patches.filter(patch => patch.released <= today)
    expect judgment(world) == judgment(World { ..world, patches: released })
  })
}

test "replacing an update never changes which checks apply, or which values will do" {
  for_each_world_with_replacement(world => {
    expect assessed(world).findings.map(finding => (finding.check, finding.expected))
      == assessed(without_replacing(world)).findings.map(found => (found.check, found.expected))
  })
}

test "a laptop that's blocked stays blocked by that date, as replacements come out" {
  var outlasted = 0
  for_each_world_with_replacement(drawn_world => {
    var world = World { ..drawn_world, passes: [] }
    before = assessed(world)
    if before.standing is not :blocked { return }
    if world.has_record() {
      world = world.saved()

      // Tomorrow's report would turn into a fresh value, which may lift a kept value's block.
      if world.reported == today + 1 { world.reported = none }
    }

    for day in today..=last_day {
      after = assessed(world, january(day))
      expect after.standing == :blocked
      expect after.next_deadline is some(now)
        and before.next_deadline is some(then)
        and now.at <= then.at
    }

    missed = drawn_world.broken_patches().filter(patch => patch.due <= today)
    if missed.any(patch => world.is_replaced(patch, last_day)) { outlasted += 1 }
  })

  expect outlasted >= 50
}

// IT hasn't added some of the patches yet, or some of their `replaces`.
fn half_written(world: World, edit rng: Rng) -> World {
  var patches = world.patches.filter(_ => rng.below(4) > 0)
  ids = patches.map(patch => patch.id)
  for edit patch in patches {
    patch.replaces.retain(id => ids.has(id) and rng.below(2) == 0)
  }

  World { ..world, patches }
}

test "no edit to the replacements restarts a date that an earlier run saw missed" {
  var rng = random.new(11), kept = 0
  for_each_world_with_replacement(whole => {
    var stored = judgment(whole).record, seen = Set<Name>()
    for day in today..today + 5 {
      var world = World { ..half_written(whole, edit rng), reported: day }
      value = rng.below(Topic.os.count)
      world.readings[:os] = Reading { value, observed: day }
      if rng.below(2) == 0 { world.passes = [] }
      run = assess_with_record(Policy(definition(world)), laptop(world), january(day), stored)
      stored = Record.from_json(json.encode(run.record))

      finding = run.assessment.findings.first_where(found => found.check == "os") else continue
      for patch in world.patches {
        if not seen.has(update_id(patch.id)) or value >= patch.version { continue }
        missed = (update_id(patch.id), january(patch.due))
        expect finding.unmet.any(unmet => (unmet.source, unmet.due) == missed)
        if world.passes.is_empty() { expect run.assessment.standing == :blocked }
        if world.is_replaced(patch, patch.due) { kept += 1 }
      }

      for unmet in finding.unmet {
        if unmet.due <= january(day) { seen.add(unmet.source) }
      }
    }
  })

  expect kept >= 50
}
