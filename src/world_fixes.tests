// Does what the fixes say, in many of the model's small worlds, and sees what comes of it.
import random { Rng }
import ./assessments { Assessment }
import ./definitions { Rule }
import ./findings { Finding }
import ./fixes { Action }
import ./helpers { january }
import ./laptops { Name }
import ./model { Pass, Reading, Topic, World, today }
import ./notices { notice }
import ./policies { Policy }
import ./restorations { Restore }
import ./worlds {
  assessed, definition, drawn, each_way, for_each_world, severity, topic_named, values_meeting,
}

fn restores(assessment: Assessment) -> List<Restore> {
  assessment.fixes.filter_map(fix => {
    :restore_safeguard(restore) = fix.action else return none
    restore
  })
}

// Sets each check that these rules name to any value that meets them all, and sends a report today
// with the facts that the fixes ask for. No other fact is touched, and setting a value doesn't make
// the laptop report it if it didn't before.
fn after_setting(world: World, wanted: [Rule], assessment: Assessment, edit rng: Rng) -> World {
  var after = World { ..world, reported: today }
  if world.reported is none { after.readings.clear() }
  var included = Topic.all.filter(topic => after.readings.get(topic)?.value is not none)
  for fix in assessment.fixes {
    :send_report(facts) = fix.action else continue
    for topic in facts.checks.map(check => topic_named(check)) {
      // A fact that was never read is taken to be a good one.
      value = after.readings.get(topic)?.value else rng.choice(world.good_values(topic))
      after.readings[topic] = Reading { value, observed: today }
      included.push(topic)
    }
  }

  for check, rules in wanted.group_by(asked => asked.check) {
    topic = topic_named(check)
    values = topic.values().filter(value => {
      rules.all(asked => values_meeting(topic, asked.expected).has(value))
    })

    expect not values.is_empty()
    if included.has(topic) {
      after.readings[topic] = Reading { value: rng.choice(values), observed: today }
    }
  }

  after
}

// Does the fixes, and restores just the exceptions in `restored`. The checks in `left` don't get
// their own fix. Returns none if that takes IT.
fn after_fixes(world: World, restored: [Name], left: [Name], edit rng: Rng) -> World? {
  assessment = assessed(world)
  var wanted = List<Rule>()
  for fix in assessment.fixes {
    match fix.action {
      :change(own) => if not left.has(own.check) {
        wanted.push(Rule { check: own.check, expected: own.expected })
      }
      :restore_safeguard(restore) => {
        // A check's own fix comes later in the list than a step on that check, and replaces it.
        is_replaced = restore.safeguard.check == restore.covers and not left.has(restore.covers)
        if restored.has(restore.exception) and not is_replaced { wanted.push(restore.safeguard) }
      }
      :send_report(_) => {}
      :resolve_conflict(conflict) => if not left.has(conflict.check) { return none }
      :review_groups => return none
    }
  }

  after_setting(world, wanted, assessment, edit rng)
}

test "doing the fixes makes a laptop compliant" {
  var repaired = 0
  for_each_world((world, rng) => {
    after = assessed(after_fixes(world, [], [], edit rng) else return)
    expect after.standing == :compliant and after.fixes == []
    if assessed(world).standing is not :compliant { repaired += 1 }
  })

  expect repaired >= 1000
}

// Restores some of the exceptions that are offered, and leaves most of their checks as they are.
// Returns whether a check was left.
fn expect_either_fix_to_do(world: World, edit rng: Rng) -> Bool {
  offered = Set.of(restores(assessed(world)).map(step => (step.exception, step.covers))).keys()
  chosen = offered.filter(_ => rng.below(4) > 0)
  left = chosen.filter(_ => rng.below(4) > 0).map(((_, covers)) => covers)
  after = after_fixes(world, chosen.map(((id, _)) => id), left, edit rng) else return false
  expect after.standing() == "compliant" and assessed(after).standing == :compliant
  not left.is_empty()
}

// Restores each exception that's offered by itself.
fn expect_restoring_to_do_no_harm(world: World, edit rng: Rng) {
  before = assessed(world)
  offers = restores(before).group_by(step => step.exception)
  for _, steps in offers {
    after = assessed(after_setting(world, steps.map(step => step.safeguard), before, edit rng))
    for index, found in after.findings {
      was = before.findings[index]
      expect severity(found) <= severity(was)
      if found.deadline is some(deadline) and was.deadline is some(old_deadline) {
        expect deadline >= old_deadline
        if found.check == steps[0].covers { expect deadline > old_deadline }
      }

      if found.check == steps[0].covers { expect found.status.standing == :compliant }
    }
  }
}

// The findings in `after`, if the laptop still can't report the facts that it couldn't in `world`.
fn without_new_facts(world: World, take after: World, except: [Name]) -> List<Finding> {
  after.readings.retain((topic, _) => world.value(topic) is not none or except.has(topic.name))
  assessed(after).findings
}

// A check that's unknown can't look any worse, so this compares with a report that changes nothing.
fn expect_restoring_to_be_no_worse_than_reporting(world: World, edit rng: Rng) {
  before = assessed(world)
  reported = without_new_facts(world, after_setting(world, [], before, edit rng), [])
  for _, steps in restores(before).group_by(step => step.exception) {
    wanted = steps.map(step => step.safeguard)
    after = after_setting(world, wanted, before, edit rng)
    for index, found in without_new_facts(world, after, wanted.map(asked => asked.check)) {
      expect severity(found) <= severity(reported[index])
    }
  }
}

// Few worlds have an exception to restore, so this draws until one does.
fn world_with_offer(has_record: Bool, edit rng: Rng) -> World {
  for _ in 0..1000 {
    world = drawn(has_record, edit rng)
    if not restores(assessed(world)).is_empty() { return world }
  }

  panic("exceptions are sometimes offered")
}

test "restoring an exception will do in place of a check's own fix, and never makes a check worse" {
  set_time_limit(120s)
  has_record = each_way()
  var rng = random.new(2027), left = 0
  for _ in 0..3000 {
    world = world_with_offer(has_record, edit rng)
    expect_restoring_to_do_no_harm(world, edit rng)
    expect_restoring_to_be_no_worse_than_reporting(world, edit rng)
    if expect_either_fix_to_do(world, edit rng) { left += 1 }
  }

  expect left >= 1000
}

test "restoring an exception will do, and does no harm, in new worlds" (seed: u32) {
  var rng = random.new(seed)
  world = world_with_offer(each_way(), edit rng)
  expect_restoring_to_do_no_harm(world, edit rng)
  expect_restoring_to_be_no_worse_than_reporting(world, edit rng)
  _ = expect_either_fix_to_do(world, edit rng)
}

// Whether the exception has lapsed, and the value that it would cover is good.
fn is_needless(world: World, pass: Pass) -> Bool {
  world.value(pass.topic) is not none
    and world.unmet_dues(pass.topic).is_empty()
    and not pass.safeguards.all(need => world.meets(need))
}

fn expect_needless_exceptions_to_be_ignored(world: World) {
  passes = world.passes.map(pass => Pass {
    ..pass,
    is_mine: pass.is_mine and not is_needless(world, pass),
  })

  expect assessed(world).fixes == assessed(World { ..world, passes }).fixes
}

test "a lapsed exception for a good value makes no difference to the fixes" {
  for_each_world((world, _) => expect_needless_exceptions_to_be_ignored(world))
}

test "a lapsed exception for a good value makes no difference in new worlds" (seed: u32) {
  var rng = random.new(seed)
  expect_needless_exceptions_to_be_ignored(world_with_offer(each_way(), edit rng))
}

// What an "Or" line says. The fixes are numbered as in the notice.
data Alternative { fix: Int, steps: List<Int>, exception: Name }

fn alternatives_in(text: Str) -> List<Alternative> {
  var found = List<Alternative>(), fix = 0
  for line in text.lines() {
    if line.trim().cut('.').0.to_int() is some(number) { fix = number }
    rest = line.strip_prefix("       Or do ") else continue
    (numbers, exception) = rest.cut_text(" instead, to be covered by ")
    found.push(Alternative {
      fix,
      steps: numbers.words().filter_map(word => word.trim_suffix(",").to_int()),
      exception: exception?.trim_suffix(".") else panic("the line names an exception"),
    })
  }

  found
}

// Reads the notice as an employee would, and follows each "Or" line. Returns how many it could
// follow without IT.
fn expect_alternatives_to_do(world: World, edit rng: Rng) -> Int {
  assessment = assessed(world)
  alternatives = alternatives_in(notice(Policy(definition(world)), assessment))
  offered = restores(assessment)
  for index, fix in assessment.fixes {
    covered = if fix.action is :change(change) { change.check[..] } else { "" }
    expect alternatives.filter(line => line.fix == index + 1).map(line => line.exception)
      == Set.of(offered.filter(step => step.covers == covered).map(step => step.exception)).keys()
  }

  var followed = 0
  for line in alternatives {
    named = offered.filter(step => step.exception == line.exception)
    expect line.steps.map(number => assessment.fixes[number - 1].action)
      == named.map(step => Action.restore_safeguard(step))

    // The rest of the list may be done with the other exceptions' steps, or without them.
    for restored in [offered, named] {
      ids = restored.map(step => step.exception)
      after = after_fixes(world, ids, [named[0].covers], edit rng) else continue
      expect after.standing() == "compliant" and assessed(after).standing == :compliant
      followed += 1
    }
  }

  followed
}

test "the notice names each way round a check's own fix, and each makes the laptop compliant" {
  set_time_limit(120s)
  has_record = each_way()
  var rng = random.new(2027), followed = 0
  for _ in 0..4000 {
    followed += expect_alternatives_to_do(world_with_offer(has_record, edit rng), edit rng)
  }

  expect followed >= 2000
}

test "the notice's alternatives will do in new worlds" (seed: u32) {
  var rng = random.new(seed)
  _ = expect_alternatives_to_do(world_with_offer(each_way(), edit rng), edit rng)
}

// Does each change by itself, with each value that it allows. Another check may get worse only if
// the change warned against that value, and each warning has to be true. Returns how many checks
// got worse.
fn expect_changes_to_warn(world: World, edit rng: Rng) -> Int {
  before = assessed(world)
  reported = after_setting(world, [], before, edit rng)
  var harmed = 0
  for fix in before.fixes {
    :change(change) = fix.action else continue
    topic = topic_named(change.check)
    for value in values_meeting(topic, change.expected) {
      var after = copy reported
      after.readings[topic] = Reading { value, observed: today }
      ended = change.risks.filter(risk => {
        not (risk.kept_by is some(kept_by) and values_meeting(topic, kept_by).has(value))
      })

      findings = without_new_facts(world, after, [])
      for index, was in without_new_facts(world, reported, []) {
        found = findings[index]
        for risk in change.risks.filter(risk => risk.covers == found.check) {
          review = found.exceptions.first_where(review => review.id == risk.exception)
            else panic("a risk is to one of the check's exceptions")
          expect review.failed_safeguards.is_empty() == not ended.has(risk)
        }

        is_sooner = found.deadline is some(at) and was.deadline is some(old_at) and at < old_at
        if is_sooner or severity(found) > severity(was) {
          expect ended.any(risk => risk.covers == found.check)
          harmed += 1
        }
      }
    }
  }

  harmed
}

test "a check's own fix never makes another check worse without a warning" {
  set_time_limit(120s)
  has_record = each_way()
  var rng = random.new(2027), harmed = 0
  for _ in 0..15_000 {
    harmed += expect_changes_to_warn(drawn(has_record, edit rng), edit rng)
  }

  expect harmed >= 100
}

test "a check's own fix gives its warnings in new worlds" (seed: u32) {
  var rng = random.new(seed)
  _ = expect_changes_to_warn(drawn(each_way(), edit rng), edit rng)
}

test "fixes are in order, and the next deadline has one" {
  for_each_world((world, _) => {
    assessment = assessed(world)
    expect assessment.fixes.map(fix => fix.deadline else january(today)).is_sorted()
    expect assessment.fixes.filter_map(fix => fix.deadline).min() == assessment.next_deadline?.at
  })
}
