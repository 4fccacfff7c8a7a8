// A policy as the IT department writes it, and the mistakes that it's refused for.
import json { Json }
import ./laptops { Name }
import ./terms { is_older }
import ./values { Expectation, Kind, Version }

pub type Hours = Int where it >= 1

// An empty list could mean nobody or everybody, so it's refused.
pub type Groups = List<Name> where not it.is_empty(), "can't be empty: leave it out for all laptops"

pub data Definition {
  groups: List<Name> = [],
  checks: List<Check>,
  baselines: List<Baseline> = [],
  updates: List<Update> = [],
  exceptions: List<Exception> = [],
}

// Something that laptops report. Its id is the name of the fact in their reports.
pub data Check {
  id: Name,
  title: Text,
  kind: Kind,
  max_age_hours: Hours,
  advice: Text? = none,        // This tells the employee how to fix it.
  grace_hours: Hours? = none,  // A laptop that had passed gets this long to mend a slip.
}

pub data Baseline {
  id: Name,
  groups: Groups? = none,  // With none, it's for all laptops.
  due: Moment,
  max_age_hours: Hours? = none,  // This shortens every check's limit, for these laptops.
  rules: List<Rule>,
}

pub data Rule { check: Name, expected: Expectation }

// From its release, the check's version has to be at least this one.
pub data Update {
  id: Name,
  groups: Groups? = none,  // With none, it's for all laptops.
  check: Name,
  version: Version,
  released: Moment,
  due: Moment,
  replaces: List<Name> = [],  // It takes over from these older updates at its release.
}

internal fn Update.rule(self) -> Rule { Rule { check: @check, expected: :min_version(@version) } }

// Lets one laptop off one check for a time, as long as it meets each of the safeguards.
pub data Exception {
  id: Name,
  laptop: Name,
  check: Name,
  approved_by: Name,
  starts: Moment,
  expires: Moment,
  safeguards: List<Rule>,  // This has no default, so that it can't be left out by mistake.
}

pub Definition is Json

pub type Problem =
  | repeated_id(id: Name)
  | unknown_group(owner: Name, group: Name)
  | unknown_check(owner: Name, check: Name)
  | wrong_kind(owner: Name, check: Name, kind: Kind)
  | impossible_rule(owner: Name, check: Name)
  | due_before_release(update: Name)
  | never_in_force(exception: Name)
  | cannot_replace(update: Name, older: Name, obstacle: Obstacle)

// Why an update can't replace what it names.
pub table Obstacle | reason: Str {
  not_an_update    | "isn't an update"
  other_check      | "is for another check"
  other_groups     | "is for other groups"
  not_lower        | "doesn't have a lower version"
  not_earlier      | "isn't released earlier"
}

pub Problem is Shown {
  fn text(self) -> Text {
    match self {
      :repeated_id(id) => "the id {id} is used twice"
      :unknown_group(owner, group) => "{owner}: there's no group {group}"
      :unknown_check(owner, id) => "{owner}: there's no check {id}"
      :wrong_kind(owner, id, kind) => "{owner}: what's expected of {id} doesn't suit a {kind.name}"
      :impossible_rule(owner, id) => "{owner}: no value could be what's expected of {id}"
      :due_before_release(update) => "{update}: it's due before it's released"
      :never_in_force(exception) => "{exception}: it has to start before it expires"
      :cannot_replace(update, older, obstacle) =>
        "{update}: it can't replace {older}, which {obstacle.reason}"
    }
  }
}

internal fn Definition.check_named(self, id: Str) -> read Check? {
  claim (result is not none) == any check in @checks { check.id == id }
  claim if result is some(check) { check.id == id and @checks.has(check) }

  @checks.first_where(check => check.id == id)
}

fn validate_ids(ids: [Name]) {
  claim if succeeds {
    every i in 0..ids.size {
      every j in 0..i { ids[i] != ids[j] }
    }
  }

  var seen = Set<Text>()
  for id in ids {
    if seen.has(id) { fail Problem.repeated_id(id) }
    seen.add(id)
  }
}

// A misspelled group would let its laptops off without anyone noticing.
fn Definition.validate_groups(self, owner: Name, groups: Groups?) {
  for group in groups else return {
    if not @groups.has(group) { fail Problem.unknown_group(owner, group) }
  }
}

fn Definition.validate_rule(self, owner: Name, rule: Rule) {
  kind = @check_named(rule.check)?.kind else fail Problem.unknown_check(owner, rule.check)
  if rule.expected.kind() != kind { fail Problem.wrong_kind(owner, rule.check, kind) }
  if not rule.expected.is_possible() { fail Problem.impossible_rule(owner, rule.check) }
}

spec fn lists_group(groups: Groups?, group: Name) -> Bool {
  groups is some(named) and named.has(group)
}

// Whether the older one has the same check and groups, a lower version and an earlier release.
internal spec fn Update.may_replace(self, older: Update) -> Bool {
  older.check == @check
    and (older.groups is none) == (@groups is none)
    and (every group: Name {
      lists_group(older.groups, group) == lists_group(@groups, group)
    })
    and is_older(older.version.spelling, @version.spelling)
    and older.released < @released
}

// Whether each id that's replaced is that of an update, and only of one that may be.
pub spec fn are_replacements_valid(updates: [Update]) -> Bool {
  opaque
  every update in updates {
    every id in update.replaces {
      (any older in updates { older.id == id }) and every older in updates {
        if older.id == id { update.may_replace(older) }
      }
    }
  }
}

fn are_same_groups(groups: Groups?, others: Groups?) -> Bool {
  named = groups else return others is none
  others is some(more)
    and named.all(group => more.has(group))
    and more.all(group => named.has(group))
}

fn Update.obstacle_to_replacing(self, older: Update) -> Obstacle? {
  claim (result is none) == @may_replace(older)

  if older.check != @check { return :other_check }
  if not are_same_groups(older.groups, @groups) { return :other_groups }
  if older.version.is_at_least(@version) { return :not_lower }
  if older.released >= @released { return :not_earlier }
  none
}

fn validate_replacements(updates: [Update]) {
  claim if every i in 0..updates.size {
    every j in 0..i { updates[i].id != updates[j].id }
  } {
    succeeds == are_replacements_valid(updates)
  }

  positions = Map.of_pairs(List.filled_by(updates.size, at => (updates[at].id, at)))
  for update in updates {
    for id in update.replaces {
      at = positions.get(id) else fail Problem.cannot_replace(update.id, id, :not_an_update)
      if update.obstacle_to_replacing(updates[at]) is some(obstacle) {
        fail Problem.cannot_replace(update.id, id, obstacle)
      }
    }
  }
}

internal spec fn Definition.has_unique_checks(self) -> Bool {
  every i in 0..@checks.size {
    every j in 0..i { @checks[i].id != @checks[j].id }
  }
}

spec fn Definition.has_check_for(self, rule: Rule) -> Bool {
  any check in @checks {
    check.id == rule.check and check.kind == rule.expected.kind()
  }
}

spec fn Definition.has_groups(self, groups: Groups?) -> Bool {
  if groups is some(named) {
    every group in named { @groups.has(group) }
  }
}

// Whether it lists each group and check that's named, with the right kind. The other claims are
// about the checks that are listed, so they wouldn't notice a rule for one that isn't.
internal spec fn Definition.lists_all_names(self) -> Bool {
  opaque
  (every baseline in @baselines {
    @has_groups(baseline.groups) and every rule in baseline.rules { @has_check_for(rule) }
  })
    and (every update in @updates { @has_groups(update.groups) and @has_check_for(update.rule()) })
    and every exception in @exceptions {
      (any check in @checks { check.id == exception.check })
        and every safeguard in exception.safeguards { @has_check_for(safeguard) }
    }
}

// Fails with the first Problem.
internal fn Definition.validate(self) {
  claim if succeeds { @has_unique_checks() }
  claim if succeeds { @lists_all_names() }
  claim if succeeds { are_replacements_valid(@updates) }

  validate_ids(@checks.map(check => check.id))
  validate_ids(@baselines.map(baseline => baseline.id) + @updates.map(update => update.id))
  validate_ids(@exceptions.map(exception => exception.id))
  for baseline in @baselines {
    @validate_groups(baseline.id, baseline.groups)
    for rule in baseline.rules { @validate_rule(baseline.id, rule) }
  }

  for update in @updates {
    @validate_groups(update.id, update.groups)
    @validate_rule(update.id, update.rule())
    if update.due < update.released { fail Problem.due_before_release(update.id) }
  }

  for exception in @exceptions {
    if @check_named(exception.check) is none {
      fail Problem.unknown_check(exception.id, exception.check)
    }

    for safeguard in exception.safeguards { @validate_rule(exception.id, safeguard) }
    if exception.expires <= exception.starts { fail Problem.never_in_force(exception.id) }
  }

  prove @lists_all_names()
  validate_replacements(@updates)
}
