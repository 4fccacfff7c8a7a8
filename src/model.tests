// A slow and obvious model of the rules, in a small world where everything is a number and time
// passes in whole days. It calls none of the library's code.
import random { Rng }

// A topic's values are the numbers from 0 up to its count.
pub table Topic | count: Int {
  lock          | 4
  password      | 4
  os            | 4
  firewall      | 2
  wifi          | 3
}

pub type Team = red | blue | green

// The value has to be one of these, which are in order.
pub data Need { topic: Topic, allowed: List<Int> }

// With no teams, a layer or a patch is for everyone.
pub data Layer { teams: List<Team>, due: Int, max_age: Int?, needs: List<Need> }

pub data Patch {
  id: Int,
  teams: List<Team>,
  version: Int,
  released: Int,
  due: Int,
  replaces: List<Int> = [],
}

pub data Pass { is_mine: Bool, topic: Topic, starts: Int, expires: Int, safeguards: List<Need> }
pub data Reading { value: Int?, observed: Int }  // The value is none if it's unreadable.

// What earlier runs left of a topic. A grace is the days on which it began and ends.
pub data Past { value: Int, is_passing: Bool, grace: (Int, Int)? }

pub data World {
  max_ages: Map<Topic, Int>,
  layers: List<Layer>,
  patches: List<Patch>,
  passes: List<Pass>,
  teams: List<Team>,
  has_stray_team: Bool,  // The laptop is also on a team that the policy doesn't list.
  reported: Int?,
  readings: Map<Topic, Reading>,
  grace_days: Map<Topic, Int> = Map(),
  pasts: Map<Topic, Past> = Map(),
  recorded_misses: List<Int> = [],  // Earlier runs saw the laptop miss the patches with these ids.
  last_reported: Int? = none,       // This is the day of the latest report that they took in.
}

pub const today = 10
pub const last_day = 25  // Nothing in a world happens this late.

pub fn Topic.values(self) -> List<Int> { List.filled_by(@count, value => value) }

fn at_least(topic: Topic, low: Int) -> Need {
  Need { topic, allowed: topic.values().filter(value => value >= low) }
}

fn day_near_today(edit rng: Rng) -> Int { today - 3 + rng.below(7) }

fn some_teams(edit rng: Rng) -> List<Team> { rng.sample(Team.all, [0, 0, 1, 2][rng.below(4)]) }

fn some_need(topics: [Topic], edit rng: Rng) -> Need {
  topic = topics[rng.below(topics.size)]
  match topic {
    :lock | :password => {
      low = rng.below(3)
      Need { topic, allowed: copy at_least(topic, low).allowed.first_items(1 + rng.below(4)) }
    }
    :os => at_least(topic, rng.below(3))
    :firewall => Need { topic, allowed: [rng.below(2)] }
    :wifi => Need { topic, allowed: rng.sample(topic.values(), 1 + rng.below(3)).sorted() }
  }
}

pub fn some_patch(id: Int, edit rng: Rng) -> Patch {
  released = day_near_today(edit rng)
  Patch {
    id,
    teams: some_teams(edit rng),
    version: rng.below(4),
    released,
    due: released + rng.below(4),
  }
}

pub fn Patch.can_replace(self, older: Patch) -> Bool {
  Team.all.all(team => @teams.has(team) == older.teams.has(team))
    and older.version < @version
    and older.released < @released
}

// Some of these follow another for the same teams, and may replace it. They're in any order.
fn some_patches(edit rng: Rng) -> List<Patch> {
  var patches = List.filled_by(rng.below(3), id => some_patch(id, edit rng))
  for _ in 0..[0, 0, 1, 3][rng.below(4)] {
    older = rng.choice(patches) else break
    if older.version + 1 == Topic.os.count { continue }
    released = older.released + 1 + rng.below(2)
    var newer = Patch {
      id: patches.size,
      teams: older.teams.reversed(),
      version: older.version + 1,
      released,
      due: released + rng.below(4),
    }

    newer.replaces =
      patches.filter(patch => newer.can_replace(patch) and rng.below(4) > 0).map(patch => patch.id)
    patches.push(newer)
  }

  rng.shuffle(edit patches)
  patches
}

pub fn some_world(edit rng: Rng) -> World {
  // A world's rules are about only a few topics, so that they often overlap.
  topics = rng.sample(Topic.all, 3)
  layers = List.filled_by(rng.below(4), _ => Layer {
    teams: some_teams(edit rng),
    due: day_near_today(edit rng),
    max_age: if rng.below(4) == 0 { 1 + rng.below(4) } else { none },
    needs: List.filled_by(1 + rng.below(2), _ => some_need(topics, edit rng)),
  })

  passes = List.filled_by(rng.below(7), _ => {
    starts = day_near_today(edit rng) - 1
    Pass {
      is_mine: rng.below(6) > 0,
      topic: topics[rng.below(3)],
      starts,
      expires: starts + 1 + rng.below(5),
      safeguards: List.filled_by(rng.below(3), _ => some_need(topics, edit rng)),
    }
  })

  reported = today - [0, 0, 0, 1, 1, 2, 4, -1][rng.below(8)]
  var max_ages = Map<Topic, Int>(), readings = Map<Topic, Reading>()
  for topic in Topic.all {
    max_ages[topic] = 1 + rng.below(6)
    if rng.below(10) == 0 { continue }
    readings[topic] = Reading {
      value: if rng.below(15) == 0 { none } else { rng.below(topic.count) },
      observed: reported - [0, 0, 0, 0, 0, 1, 3, -1][rng.below(8)],
    }
  }

  World {
    max_ages,
    layers,
    patches: some_patches(edit rng),
    passes,
    teams: Team.all.filter(_ => rng.below(2) == 0),
    has_stray_team: rng.below(12) == 0,
    reported: if rng.below(25) == 0 { none } else { reported },
    readings,
  }
}

// Any past will do, since the policy may have been different then.
pub fn some_world_with_past(edit rng: Rng) -> World {
  var world = some_world(edit rng)
  for topic in Topic.all {
    if rng.below(5) > 0 { world.grace_days[topic] = 1 + rng.below(3) }
    if rng.below(8) == 0 { continue }
    began = today - [0, 1, 3, 29, 30, 31][rng.below(6)]
    world.pasts[topic] = Past {
      value: rng.below(topic.count),
      is_passing: rng.below(2) == 0,
      grace: if rng.below(2) == 0 {
        (began, max(began + 1, day_near_today(edit rng)))
      } else {
        none
      },
    }
  }

  world.recorded_misses = List.filled_by(5, id => id).filter(_ => rng.below(5) == 0)
  if rng.below(4) > 0 {
    world.last_reported = min(world.reported else today, today) - rng.below(2)
  }

  world
}

fn World.is_on(self, teams: [Team]) -> Bool {
  teams.is_empty() or teams.any(team => @teams.has(team))
}

// What the laptop's layers ask, each with the day that it's due under this grace.
fn World.rules(self, topic: Topic, grace: (Int, Int)?) -> List<(Need, Int)> {
  var rules = List<(Need, Int)>()
  for layer in @layers {
    due = if grace is some((_, ends)) and ends > layer.due { ends } else { layer.due }
    for need in layer.needs {
      if need.topic == topic and @is_on(layer.teams) { rules.push((need, due)) }
    }
  }

  rules
}

pub fn World.is_replaced(self, patch: Patch, day: Int) -> Bool {
  @patches.any(newer => newer.replaces.has(patch.id) and newer.released <= day)
}

// The laptop's patches that are out, and are either not replaced or were overdue before they were.
// One that an earlier run saw missed counts as overdue before it was replaced.
pub fn World.live_patches(self) -> List<Patch> {
  @patches.filter(patch => {
    was_overdue =
      @recorded_misses.has(patch.id) or (patch.due <= today and not @is_replaced(patch, patch.due))
    patch.released <= today
      and @is_on(patch.teams)
      and (was_overdue or not @is_replaced(patch, today))
  })
}

// What's asked of the laptop today, each with the day that it's due.
fn World.asked(self, topic: Topic, grace: (Int, Int)? = none) -> List<(Need, Int)> {
  var asked = @rules(topic, grace)
  if topic is not :os { return asked }
  for patch in @live_patches() { asked.push((at_least(topic, patch.version), patch.due)) }

  asked
}

pub fn World.topics(self) -> List<Topic> { Topic.all.filter(topic => not @asked(topic).is_empty()) }

// The values that meet all that's asked.
pub fn World.good_values(self, topic: Topic) -> List<Int> {
  topic.values().filter(value => @asked(topic).all(((need, _)) => need.allowed.has(value)))
}

pub fn World.value(self, topic: Topic) -> Int? {
  if @reported is none { none } else { (try @readings.get(topic)).value }
}

pub fn World.meets(self, need: Need) -> Bool {
  @value(need.topic) is some(n) and need.allowed.has(n)
}

fn World.is_young(self, topic: Topic, age: Int) -> Bool {
  for layer in @layers {
    if @is_on(layer.teams) and layer.max_age is some(limit) and age >= limit { return false }
  }

  0 <= age < @max_ages[topic]
}

fn World.is_fresh(self, topic: Topic, day: Int) -> Bool {
  reported = @reported else return false
  reading = @readings.get(topic) else return false
  reading.value is not none
    and reading.observed <= reported <= day
    and @is_young(topic, day - reading.observed)
}

// The days on which the demands that the value breaks are due.
fn broken(value: Int?, asked: [(Need, Int)]) -> List<Int> {
  number = value else return []
  asked.filter(((need, _)) => not need.allowed.has(number)).map(((_, due)) => due)
}

fn World.uses_past(self, topic: Topic, grace: (Int, Int)?) -> Bool {
  first = broken(@pasts.get(topic)?.value, @asked(topic, grace)).min() else return false
  not @is_fresh(topic, today)
    and not broken(@value(topic), @asked(topic, grace)).any(due => due <= first)
}

pub fn World.judged(self, topic: Topic, grace: (Int, Int)?) -> Int? {
  if @uses_past(topic, grace) { @pasts[topic].value } else { @value(topic) }
}

// The latest grace, which may begin today.
pub fn World.grace(self, topic: Topic) -> (Int, Int)? {
  past = try @pasts.get(topic)
  days = @grace_days.get(topic) else return past.grace
  is_rested = not (past.grace is some((began, _)) and began + 30 > today)
  dues = broken(@judged(topic, past.grace), @rules(topic, past.grace))
  if past.is_passing and is_rested and dues.any(due => due - today < days) {
    (today, today + days)
  } else {
    past.grace
  }
}

// The days on which the demands that the judged value breaks are due, whether or not they've come.
pub fn World.unmet_dues(self, topic: Topic) -> List<Int> {
  grace = @grace(topic)
  broken(@judged(topic, grace), @asked(topic, grace))
}

pub fn World.broken_patches(self) -> List<Patch> {
  value = @judged(:os, @grace(:os)) else return []
  @live_patches().filter(patch => value < patch.version)
}

// A patch that's replaced is named only if the laptop has missed it.
pub fn World.named_patches(self) -> List<Patch> {
  @live_patches().filter(patch => not @is_replaced(patch, today) or @broken_patches().has(patch))
}

pub fn World.grace_began(self, topic: Topic) -> Int? {
  grace = try @grace(topic)
  if @unmet_dues(topic) == broken(@judged(topic, grace), @asked(topic)) { none } else { grace.0 }
}

// What today leaves for the next run.
fn World.next_pasts(self) -> Map<Topic, Past> {
  var pasts = @pasts
  for topic in @topics() {
    value = @judged(topic, @grace(topic)) else continue
    var is_passing = @pasts.get(topic)?.is_passing else false
    if @status(topic, today) == "passed" { is_passing = true }
    if not @unmet_dues(topic).is_empty() { is_passing = false }
    pasts[topic] = Past { value, is_passing, grace: @grace(topic) }
  }

  pasts
}

// This world, with the record that today leaves.
pub fn World.saved(self) -> World {
  missed = @broken_patches().filter(patch => patch.due <= today).map(patch => patch.id)
  last_reported = if @reported is some(day) and day <= today { day } else { @last_reported }
  World { ..self, pasts: @next_pasts(), recorded_misses: @recorded_misses + missed, last_reported }
}

pub fn World.has_record(self) -> Bool {
  not (@pasts.is_empty() and @recorded_misses.is_empty() and @last_reported is none)
}

fn World.covering(self, topic: Topic, day: Int) -> List<Pass> {
  @passes.filter(pass => {
    pass.is_mine
      and pass.topic == topic
      and pass.starts <= day < pass.expires
      and pass.safeguards.all(need => @meets(need))
  })
}

// What today's demands and report come to on this day.
pub fn World.status(self, topic: Topic, day: Int) -> Str {
  dues = @unmet_dues(topic)
  is_late = dues.any(due => due <= day)
  covering = @covering(topic, day)
  is_waived = @reported is some(reported)
    and @is_young(topic, day - reported)
    and covering.any(pass => pass.safeguards.all(need => @is_fresh(need.topic, day)))

  if is_late and covering.is_empty() { return "overdue" }
  if dues.is_empty() and @is_fresh(topic, day) { return "passed" }
  if is_waived { return "waived" }
  if not is_late and @is_fresh(topic, day) { "in_grace" } else { "unknown" }
}

// Why today's value can or can't be believed.
pub fn World.freshness(self, topic: Topic) -> Str {
  if @uses_past(topic, @grace(topic)) { return "stale" }
  reported = @reported else return "missing"
  reading = @readings.get(topic) else return "missing"
  if reading.value is none { return "unreadable" }
  if reported > today or reading.observed > reported { return "misdated" }
  if @is_fresh(topic, today) { "fresh" } else { "stale" }
}

pub fn World.state(self, pass: Pass) -> Str {
  if today < pass.starts { return "not_started" }
  if today >= pass.expires { return "expired" }
  if pass.safeguards.any(need => not @meets(need)) { return "lapsed" }
  is_confirmed = @reported is some(reported)
    and @is_young(pass.topic, today - reported)
    and pass.safeguards.all(need => @is_fresh(need.topic, today))
  if is_confirmed { "active" } else { "unconfirmed" }
}

fn first_day(holds: fn(Int) -> Bool) -> Int? {
  for day in today..last_day {
    if holds(day) { return day }
  }

  none
}

pub fn World.deadline(self, topic: Topic) -> Int? {
  status = @status(topic, today)
  if status == "overdue" { return @unmet_dues(topic).min() }
  if first_day(day => @status(topic, day) == "overdue") is some(day) { return day }
  if status == "waived" { first_day(day => @covering(topic, day).is_empty()) } else { none }
}

pub fn World.unknown_on(self, topic: Topic) -> Int? {
  if @status(topic, today) == "unknown" { return none }
  first_day(day => @status(topic, day) == "unknown")
}

pub fn World.standing(self) -> Str {
  statuses = @topics().map(topic => @status(topic, today))
  if statuses.has("overdue") { return "blocked" }
  if statuses.has("unknown") or statuses.is_empty() or @has_stray_team { return "unknown" }
  if statuses.has("in_grace") { "in_grace" } else { "compliant" }
}

pub fn World.report_by(self) -> Int? {
  if @standing() == "blocked" or @standing() == "unknown" { return none }
  first_day(
    day => @topics().any(topic => @status(topic, day) == "unknown" or @deadline(topic) == day)
  )
}
