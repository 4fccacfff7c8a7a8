// Runs the library on many of the model's small worlds.
import json
import random { Rng }
import ./assessments { Assessment, assess }
import ./definitions { Baseline, Check, Definition, Exception, Groups, Hours, Rule, Update }
import ./findings { Finding, Standing, Status }
import ./fixes { Action }
import ./helpers { january }
import ./judgments { Judgment, assess_with_record }
import ./laptops { Fact, Laptop, Name, Report }
import ./model {
  Need, Pass, Patch, Reading, Team, Topic, World, last_day, some_patch, some_world,
  some_world_with_past, today,
}
import ./notices { notice }
import ./policies { Policy }
import ./records { Grace, Memory, Record }
import ./restorations { Restore }
import ./values { Expectation, Kind, Version }

table kind(topic: Topic) -> Kind {
  :lock or :password => :number
  :os                => :version
  :firewall          => :flag
  :wifi              => :choice
}

// These aren't in order as text. A policy and a report spell each one differently.
const required_versions: List<Text> = ["1.9.0", "1.9.1", "1.10", "02"]
const reported_versions: List<Text> = ["1.9", "1.9.01", "1.10.0.0", "2.0"]

fn version(number: Int) -> Version {
  Version.read(required_versions[number]) else panic("that's a version")
}

// One of these starts with another, and two differ only in case.
const choices: List<Text> = ["wpa", "wpa2", "WPA2"]

fn rule(need: Need) -> Rule {
  (low, high) = (need.allowed[0], need.allowed[need.allowed.size - 1])
  expected: Expectation = match kind(need.topic) {
    :flag => :equals(low == 1)
    :choice => :one_of(need.allowed.map(value => choices[value]))
    :version => :min_version(version(low))
    :number if low == 0 => :at_most(high)
    :number if high == need.topic.count - 1 => :at_least(low)
    :number => :between(low, high)
  }

  Rule { check: need.topic.name, expected }
}

fn groups(teams: [Team]) -> Groups? {
  if teams.is_empty() { return none }
  names: List<Name> = teams.map(team => team.name)
  names
}

fn hours(days: Int) -> Hours { days * 24 }

fn update_id(patch_id: Int) -> Name { "update {patch_id}" }

fn definition(world: World) -> Definition {
  var built = Definition { groups: Team.all.map(team => team.name), checks: [] }
  for topic, days in world.max_ages {
    built.checks.push(Check {
      id: topic.name,
      title: topic.name,
      kind: kind(topic),
      max_age_hours: hours(days),
      grace_hours: world.grace_days.get(topic).map(count => hours(count)),
    })
  }

  for index, layer in world.layers {
    built.baselines.push(Baseline {
      id: "baseline {index}",
      groups: groups(layer.teams),
      due: january(layer.due),
      max_age_hours: layer.max_age.map(hours),
      rules: layer.needs.map(rule),
    })
  }

  for patch in world.patches {
    built.updates.push(Update {
      id: update_id(patch.id),
      groups: groups(patch.teams),
      check: "os",
      version: version(patch.version),
      released: january(patch.released),
      due: january(patch.due),
      replaces: patch.replaces.map(update_id),
    })
  }

  for index, pass in world.passes {
    built.exceptions.push(Exception {
      id: "exception {index}",
      laptop: if pass.is_mine { "mine" } else { "other" },
      check: pass.topic.name,
      approved_by: "ann",
      starts: january(pass.starts),
      expires: january(pass.expires),
      safeguards: pass.safeguards.map(rule),
    })
  }

  built
}

fn spelled(topic: Topic, value: Int) -> json.Tree {
  match kind(topic) {
    :flag => :bool(value == 1)
    :number => json.from_int(value)
    :choice => :text(choices[value])
    :version => :text(reported_versions[value])
  }
}

fn fact(topic: Topic, reading: Reading) -> Fact {
  value: json.Tree = if reading.value is some(number) { spelled(topic, number) } else { :null }
  Fact { value, observed_at: january(reading.observed) }
}

fn laptop(world: World) -> Laptop {
  facts =
    Map.of_pairs(world.readings.map((topic, reading) => (copy topic.name, fact(topic, reading))))
  var names: List<Name> = world.teams.map(team => team.name)
  if world.has_stray_team { names.push("stray") }
  Laptop {
    id: "mine",
    groups: names,
    report: world.reported.map(day => Report { reported_at: january(day), facts }),
  }
}

fn record(world: World) -> Record {
  var checks = Map<Name, Memory>()
  for topic, past in world.pasts {
    checks[topic.name] = Memory {
      value: spelled(topic, past.value),
      is_passing: past.is_passing,
      grace: past.grace.map(((began, ends)) => Grace {
        began: january(began),
        ends: january(ends),
      }),
    }
  }

  Record {
    laptop: "mine",
    judged_at: january(today),
    reported_at: world.last_reported.map(january),
    checks,
    missed_updates: Set.of(world.seen_missed.map(update_id)),
  }
}

fn judgment(world: World, now: Moment = january(today)) -> Judgment {
  assess_with_record(Policy(definition(world)), laptop(world), now, record(world))
}

fn assessed(world: World, now: Moment = january(today)) -> Assessment {
  if not world.has_record() { return assess(Policy(definition(world)), laptop(world), now) }
  judgment(world, now).assessment
}

fn topic_named(name: Str) -> Topic { Topic.from_name(name) else panic("each check is a topic") }

// These are found by trying each.
fn values_meeting(topic: Topic, expected: Expectation) -> List<Int> {
  topic.values().filter(value => {
    kind(topic).read(spelled(topic, value)) is some(reported) and expected.is_met_by(reported)
  })
}

fn expect_updates_to_be_named(world: World, finding: Finding) {
  expect finding.required_by.filter(source => source.starts_with("update"))
    == world.named_patches().map(patch => update_id(patch.id))
  expect finding.unmet.map(unmet => unmet.source).filter(source => source.starts_with("update"))
    == world.broken_patches().sorted_by(patch => patch.due).map(patch => update_id(patch.id))
}

fn expect_agreement(world: World) {
  assessment = assessed(world)
  topics = world.topics()
  expect assessment.standing.name == world.standing()
  expect assessment.findings.map(finding => topic_named(finding.check)) == topics
  for finding in assessment.findings {
    topic = topic_named(finding.check)
    expect finding.status.name == world.status(topic, today)
    expect finding.deadline == world.deadline(topic).map(january)
    expect finding.unknown_at == world.unknown_on(topic).map(january)
    expect finding.unmet.map(unmet => unmet.due) == world.missed(topic).sorted().map(january)
    expect finding.freshness.name == world.freshness(topic)
    expect finding.grace_began == world.grace_began(topic).map(january)
    if world.judged(topic, world.grace(topic)) is some(value) {
      expect finding.reported == spelled(topic, value)
    }

    if topic is :os { expect_updates_to_be_named(world, finding) }
    passes = world.passes.filter(pass => pass.is_mine and pass.topic == topic)
    expect finding.exceptions.map(review => (review.state.name, review.expires))
      == passes.map(pass => (world.state(pass), january(pass.expires)))
    match finding.expected {
      some(expected) => expect values_meeting(topic, expected) == world.good_values(topic)
      none => expect world.good_values(topic).is_empty()
    }
  }

  expect judgment(world).record == record(world.saved())
  expect assessment.report_by == world.report_by().map(january)
  expect assessment.next_deadline?.at
    == topics.filter_map(topic => world.deadline(topic)).min().map(january)
}

// A test that calls this runs twice, and only the second time do its laptops have records.
fn each_way() -> Bool { each(false, true) }

fn drawn(has_record: Bool, edit rng: Rng) -> World {
  if has_record { some_world_with_past(edit rng) } else { some_world(edit rng) }
}

// Takes the same worlds in every run.
fn for_each_world(try_world: fn(World, edit Rng)) {
  has_record = each_way()
  var rng = random.new(2027)
  for _ in 0..3000 { try_world(drawn(has_record, edit rng), edit rng) }
}

test "the library agrees with the model, in worlds that reach every status of every kind" {
  var counts = Map<(Topic, Status), Int>()
  for_each_world((world, _) => {
    expect_agreement(world)
    for finding in assessed(world).findings {
      counts.increment((topic_named(finding.check), finding.status))
    }
  })

  for status in Status.all {
    expect Topic.all.sum(topic => counts[(topic, status)]) >= 100
    expect Topic.all.all(topic => counts[(topic, status)] >= 15)
  }
}

test "the library agrees with the model in new worlds" (seed: u32) {
  var rng = random.new(seed)
  expect_agreement(drawn(each_way(), edit rng))
}

test "a laptop doesn't lose its standing before its next report is needed, and then does" {
  for_each_world((world, _) => {
    assessment = assessed(world)
    if assessment.standing is :unknown | :blocked { return }
    expect assessment.report_by is not none
    warned = assessment.report_by else return

    // The times say nothing about updates that aren't out yet.
    var known = World { ..world, patches: world.patches.filter(patch => patch.released <= today) }
    if world.has_record() { known = known.saved() }
    expect warned > january(today)
    expect assessed(known, warned - 1us).standing is :compliant | :in_grace
    expect assessed(known, warned).standing is :unknown | :blocked
  })
}

test "judging again with the new record changes nothing" {
  for_each_world((world, _) => {
    first = judgment(world)
    stored = Record.from_json(json.encode(first.record))
    expect assess_with_record(Policy(definition(world)), laptop(world), january(today), stored)
      == first
  })
}

test "joining a group never improves a check" {
  for_each_world((world, _) => {
    joined = assessed(World { ..world, teams: copy Team.all }).findings
    for before in assessed(world).findings {
      after = joined.first_where(finding => finding.check == before.check)
        else panic("a check was dropped")
      expect Int(after.status.standing) >= Int(before.status.standing)
    }
  })
}

test "one more update never lifts a block or postpones its deadline" {
  for_each_world((world, rng) => {
    before = assessed(world)
    if before.standing is not :blocked { return }
    patch = some_patch(world.patches.size, edit rng)
    after = assessed(World { ..world, patches: world.patches + [patch] })
    expect after.standing == :blocked
    expect after.next_deadline is some(now)
      and before.next_deadline is some(then)
      and now.at <= then.at
  })
}

// Few worlds have a patch that's replaced, now or later, so this skips the rest.
fn for_each_world_with_replacement(try_world: fn(World)) {
  has_record = each_way()
  var rng = random.new(2027), tried = 0
  while tried < 2000 {
    world = drawn(has_record, edit rng)
    if not world.patches.any(patch => world.is_replaced(patch, last_day)) { continue }
    try_world(world)
    tried += 1
  }
}

test "the library agrees with the model on updates that are replaced in time, and too late" {
  var in_time = 0, too_late = 0
  for_each_world_with_replacement(world => {
    expect_agreement(world)
    if world.missed(:os) != without_replacing(world).missed(:os) { in_time += 1 }
    if world.broken_patches().any(patch => world.is_replaced(patch, today)) { too_late += 1 }
  })

  expect in_time >= 50 and too_late >= 25
}

fn without_replacing(world: World) -> World {
  World { ..world, patches: world.patches.map(patch => Patch { ..patch, replaces: [] }) }
}

test "before its release, an update changes nothing in the assessment or the record" {
  for_each_world_with_replacement(world => {
    released = world.patches.filter(patch => patch.released <= today)
    expect judgment(world) == judgment(World { ..world, patches: released })
  })
}

test "replacing an update never changes which checks apply, or which values will do" {
  for_each_world_with_replacement(world => {
    expect assessed(world).findings.map(finding => (finding.check, finding.expected))
      == assessed(without_replacing(world)).findings.map(found => (found.check, found.expected))
  })
}

test "a laptop that's blocked stays blocked by that date, as replacements come out" {
  var outlasted = 0
  for_each_world_with_replacement(drawn_world => {
    var world = World { ..drawn_world, passes: [] }
    before = assessed(world)
    if before.standing is not :blocked { return }
    if world.has_record() {
      world = world.saved()

      // Tomorrow's report would turn into a fresh value, which may lift a kept value's block.
      if world.reported == today + 1 { world.reported = none }
    }

    for day in today..=last_day {
      after = assessed(world, january(day))
      expect after.standing == :blocked
      expect after.next_deadline is some(now)
        and before.next_deadline is some(then)
        and now.at <= then.at
    }

    missed = drawn_world.broken_patches().filter(patch => patch.due <= today)
    if missed.any(patch => world.is_replaced(patch, last_day)) { outlasted += 1 }
  })

  expect outlasted >= 50
}

// IT hasn't added some of the patches yet, or some of their `replaces`.
fn half_written(world: World, edit rng: Rng) -> World {
  var patches = world.patches.filter(_ => rng.below(4) > 0)
  ids = patches.map(patch => patch.id)
  for edit patch in patches {
    patch.replaces.retain(id => ids.has(id) and rng.below(2) == 0)
  }

  World { ..world, patches }
}

test "no edit to the replacements restarts a date that an earlier run saw missed" {
  var rng = random.new(11), kept = 0
  for_each_world_with_replacement(whole => {
    var stored = judgment(whole).record, seen = Set<Name>()
    for day in today..today + 5 {
      var world = World { ..half_written(whole, edit rng), reported: day }
      value = rng.below(Topic.os.count)
      world.readings[:os] = Reading { value, observed: day }
      if rng.below(2) == 0 { world.passes = [] }
      run = assess_with_record(Policy(definition(world)), laptop(world), january(day), stored)
      stored = Record.from_json(json.encode(run.record))

      finding = run.assessment.findings.first_where(found => found.check == "os") else continue
      for patch in world.patches {
        if not seen.has(update_id(patch.id)) or value >= patch.version { continue }
        missed = (update_id(patch.id), january(patch.due))
        expect finding.unmet.any(unmet => (unmet.source, unmet.due) == missed)
        if world.passes.is_empty() { expect run.assessment.standing == :blocked }
        if world.is_replaced(patch, patch.due) { kept += 1 }
      }

      for unmet in finding.unmet {
        if unmet.due <= january(day) { seen.add(unmet.source) }
      }
    }
  })

  expect kept >= 50
}

fn restores(assessment: Assessment) -> List<Restore> {
  assessment.fixes.filter_map(fix => {
    :restore_safeguard(restore) = fix.action else return none
    restore
  })
}

// Sets each check that these rules name to any value that meets them all, and sends a report today
// with the facts that the fixes ask for. No other fact is touched, and setting a value doesn't make
// the laptop report it if it didn't before.
fn after_setting(world: World, wanted: [Rule], assessment: Assessment, edit rng: Rng) -> World {
  var after = World { ..world, reported: today }
  if world.reported is none { after.readings.clear() }
  var included = Topic.all.filter(topic => after.readings.get(topic)?.value is not none)
  for fix in assessment.fixes {
    :send_report(facts) = fix.action else continue
    for topic in facts.checks.map(check => topic_named(check)) {
      // A fact that was never read is taken to be a good one.
      value = after.readings.get(topic)?.value else rng.choice(world.good_values(topic))
      after.readings[topic] = Reading { value, observed: today }
      included.push(topic)
    }
  }

  for check, rules in wanted.group_by(asked => asked.check) {
    topic = topic_named(check)
    values = topic.values().filter(value => {
      rules.all(asked => values_meeting(topic, asked.expected).has(value))
    })

    expect not values.is_empty()
    if included.has(topic) {
      after.readings[topic] = Reading { value: rng.choice(values), observed: today }
    }
  }

  after
}

// Does the fixes, and restores just the exceptions in `restored`. The checks in `left` don't get
// their own fix. Returns none if that takes IT.
fn after_fixes(world: World, restored: [Name], left: [Name], edit rng: Rng) -> World? {
  assessment = assessed(world)
  var wanted = List<Rule>()
  for fix in assessment.fixes {
    match fix.action {
      :change(own) => if not left.has(own.check) {
        wanted.push(Rule { check: own.check, expected: own.expected })
      }
      :restore_safeguard(restore) => {
        // A check's own fix comes later in the list than a step on that check, and replaces it.
        is_replaced = restore.safeguard.check == restore.covers and not left.has(restore.covers)
        if restored.has(restore.exception) and not is_replaced { wanted.push(restore.safeguard) }
      }
      :send_report(_) => {}
      :resolve_conflict(conflict) => if not left.has(conflict.check) { return none }
      :review_groups => return none
    }
  }

  after_setting(world, wanted, assessment, edit rng)
}

test "doing the fixes makes a laptop compliant" {
  var repaired = 0
  for_each_world((world, rng) => {
    after = assessed(after_fixes(world, [], [], edit rng) else return)
    expect after.standing == :compliant and after.fixes == []
    if assessed(world).standing is not :compliant { repaired += 1 }
  })

  expect repaired >= 1000
}

// Restores some of the exceptions that are offered, and leaves most of their checks as they are.
// Returns whether a check was left.
fn expect_either_fix_to_do(world: World, edit rng: Rng) -> Bool {
  offered = Set.of(restores(assessed(world)).map(step => (step.exception, step.covers))).keys()
  chosen = offered.filter(_ => rng.below(4) > 0)
  left = chosen.filter(_ => rng.below(4) > 0).map(((_, covers)) => covers)
  after = after_fixes(world, chosen.map(((id, _)) => id), left, edit rng) else return false
  expect after.standing() == "compliant" and assessed(after).standing == :compliant
  not left.is_empty()
}

// Restores each exception that's offered by itself.
fn expect_restoring_to_do_no_harm(world: World, edit rng: Rng) {
  before = assessed(world)
  offers = restores(before).group_by(step => step.exception)
  for _, steps in offers {
    after = assessed(after_setting(world, steps.map(step => step.safeguard), before, edit rng))
    for index, found in after.findings {
      was = before.findings[index]
      expect Int(found.status.standing) <= Int(was.status.standing)
      if found.deadline is some(deadline) and was.deadline is some(old_deadline) {
        expect deadline >= old_deadline
        if found.check == steps[0].covers { expect deadline > old_deadline }
      }

      if found.check == steps[0].covers { expect found.status.standing == :compliant }
    }
  }
}

// The findings in `after`, if the laptop still can't report the facts that it couldn't in `world`.
fn without_new_facts(world: World, take after: World, except: [Name]) -> List<Finding> {
  after.readings.retain((topic, _) => world.value(topic) is not none or except.has(topic.name))
  assessed(after).findings
}

// A check that's unknown can't look any worse, so this compares with a report that changes nothing.
fn expect_restoring_to_be_no_worse_than_reporting(world: World, edit rng: Rng) {
  before = assessed(world)
  reported = without_new_facts(world, after_setting(world, [], before, edit rng), [])
  for _, steps in restores(before).group_by(step => step.exception) {
    wanted = steps.map(step => step.safeguard)
    after = after_setting(world, wanted, before, edit rng)
    for index, found in without_new_facts(world, after, wanted.map(asked => asked.check)) {
      expect Int(found.status.standing) <= Int(reported[index].status.standing)
    }
  }
}

// Few worlds have an exception to restore, so this draws until one does.
fn world_with_offer(has_record: Bool, edit rng: Rng) -> World {
  for _ in 0..1000 {
    world = drawn(has_record, edit rng)
    if not restores(assessed(world)).is_empty() { return world }
  }

  panic("exceptions are sometimes offered")
}

test "restoring an exception will do in place of a check's own fix, and never makes a check worse" {
  set_time_limit(120s)
  has_record = each_way()
  var rng = random.new(2027), left = 0
  for _ in 0..3000 {
    world = world_with_offer(has_record, edit rng)
    expect_restoring_to_do_no_harm(world, edit rng)
    expect_restoring_to_be_no_worse_than_reporting(world, edit rng)
    if expect_either_fix_to_do(world, edit rng) { left += 1 }
  }

  expect left >= 1000
}

test "restoring an exception will do, and does no harm, in new worlds" (seed: u32) {
  var rng = random.new(seed)
  world = world_with_offer(each_way(), edit rng)
  expect_restoring_to_do_no_harm(world, edit rng)
  expect_restoring_to_be_no_worse_than_reporting(world, edit rng)
  _ = expect_either_fix_to_do(world, edit rng)
}

// Whether the exception has lapsed, and the value that it would cover is good.
fn is_needless(world: World, pass: Pass) -> Bool {
  world.value(pass.topic) is not none
    and world.missed(pass.topic).is_empty()
    and not pass.safeguards.all(need => world.meets(need))
}

fn expect_needless_exceptions_to_be_ignored(world: World) {
  passes = world.passes.map(pass => Pass {
    ..pass,
    is_mine: pass.is_mine and not is_needless(world, pass),
  })

  expect assessed(world).fixes == assessed(World { ..world, passes }).fixes
}

test "a lapsed exception for a good value makes no difference to the fixes" {
  for_each_world((world, _) => expect_needless_exceptions_to_be_ignored(world))
}

test "a lapsed exception for a good value makes no difference in new worlds" (seed: u32) {
  var rng = random.new(seed)
  expect_needless_exceptions_to_be_ignored(world_with_offer(each_way(), edit rng))
}

// What an "Or" line says. The fixes are numbered as in the notice.
data Alternative { fix: Int, steps: List<Int>, exception: Name }

fn alternatives_in(text: Str) -> List<Alternative> {
  var found = List<Alternative>(), fix = 0
  for line in text.lines() {
    if line.trim().cut('.').0.to_int() is some(number) { fix = number }
    rest = line.strip_prefix("       Or do ") else continue
    (numbers, exception) = rest.cut_text(" instead, to be covered by ")
    found.push(Alternative {
      fix,
      steps: numbers.words().filter_map(word => word.trim_suffix(",").to_int()),
      exception: exception?.trim_suffix(".") else panic("the line names an exception"),
    })
  }

  found
}

// Reads the notice as an employee would, and follows each "Or" line. Returns how many it could
// follow without IT.
fn expect_alternatives_to_do(world: World, edit rng: Rng) -> Int {
  assessment = assessed(world)
  alternatives = alternatives_in(notice(Policy(definition(world)), assessment))
  offered = restores(assessment)
  for index, fix in assessment.fixes {
    covered = if fix.action is :change(change) { change.check[..] } else { "" }
    expect alternatives.filter(line => line.fix == index + 1).map(line => line.exception)
      == Set.of(offered.filter(step => step.covers == covered).map(step => step.exception)).keys()
  }

  var followed = 0
  for line in alternatives {
    named = offered.filter(step => step.exception == line.exception)
    expect line.steps.map(number => assessment.fixes[number - 1].action)
      == named.map(step => Action.restore_safeguard(step))

    // The rest of the list may be done with the other exceptions' steps, or without them.
    for restored in [offered, named] {
      ids = restored.map(step => step.exception)
      after = after_fixes(world, ids, [named[0].covers], edit rng) else continue
      expect after.standing() == "compliant" and assessed(after).standing == :compliant
      followed += 1
    }
  }

  followed
}

test "the notice names each way round a check's own fix, and each makes the laptop compliant" {
  set_time_limit(120s)
  has_record = each_way()
  var rng = random.new(2027), followed = 0
  for _ in 0..4000 {
    followed += expect_alternatives_to_do(world_with_offer(has_record, edit rng), edit rng)
  }

  expect followed >= 2000
}

test "the notice's alternatives will do in new worlds" (seed: u32) {
  var rng = random.new(seed)
  _ = expect_alternatives_to_do(world_with_offer(each_way(), edit rng), edit rng)
}

// Does each change by itself, with each value that it allows. Another check may get worse only if
// the change warned against that value, and each warning has to be true. Returns how many checks
// got worse.
fn expect_changes_to_warn(world: World, edit rng: Rng) -> Int {
  before = assessed(world)
  reported = after_setting(world, [], before, edit rng)
  var harmed = 0
  for fix in before.fixes {
    :change(change) = fix.action else continue
    topic = topic_named(change.check)
    for value in values_meeting(topic, change.expected) {
      var after = copy reported
      after.readings[topic] = Reading { value, observed: today }
      ended = change.risks.filter(risk => {
        not (risk.kept_by is some(kept_by) and values_meeting(topic, kept_by).has(value))
      })

      findings = without_new_facts(world, after, [])
      for index, was in without_new_facts(world, reported, []) {
        found = findings[index]
        for risk in change.risks.filter(risk => risk.covers == found.check) {
          review = found.exceptions.first_where(review => review.id == risk.exception)
            else panic("a risk is to one of the check's exceptions")
          expect review.failed_safeguards.is_empty() == not ended.has(risk)
        }

        is_sooner = found.deadline is some(at) and was.deadline is some(old_at) and at < old_at
        if is_sooner or Int(found.status.standing) > Int(was.status.standing) {
          expect ended.any(risk => risk.covers == found.check)
          harmed += 1
        }
      }
    }
  }

  harmed
}

test "a check's own fix never makes another check worse without a warning" {
  set_time_limit(120s)
  has_record = each_way()
  var rng = random.new(2027), harmed = 0
  for _ in 0..15_000 {
    harmed += expect_changes_to_warn(drawn(has_record, edit rng), edit rng)
  }

  expect harmed >= 100
}

test "a check's own fix gives its warnings in new worlds" (seed: u32) {
  var rng = random.new(seed)
  _ = expect_changes_to_warn(drawn(each_way(), edit rng), edit rng)
}

test "fixes are in order, and the next deadline has one" {
  for_each_world((world, _) => {
    assessment = assessed(world)
    expect assessment.fixes.map(fix => fix.deadline else january(today)).is_sorted()
    expect assessment.fixes.filter_map(fix => fix.deadline).min() == assessment.next_deadline?.at
  })
}
