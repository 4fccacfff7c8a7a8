// Words an assessment for the employee who has the laptop.
import printf
import time
import ./assessments { Assessment }
import ./changes { Risk }
import ./findings { Finding }
import ./fixes { Action, Fix }
import ./laptops { Name }
import ./policies { Policy }
import ./slips { days_between_graces }
import ./values { Expectation }
import ./waivers { Review }

// Seconds are dropped, so a deadline is never shown as later than it is.
fn when(moment: Moment) -> Text {
  clock = time.time_of_day(moment)
  "{time.date(moment)} {clock.hour.zero_pad(2)}:{clock.minute.zero_pad(2)} UTC"
}

fn wording(expected: Expectation) -> Text {
  match expected {
    :equals(flag) => "{flag}"
    :at_least(low) => "at least {low}"
    :at_most(high) => "at most {high}"
    :between(low, high) => "between {low} and {high}"
    :one_of(allowed) => allowed.join(" or ")
    :min_version(version) => "{version} or later"
  }
}

fn instruction(policy: Policy, check: Str, expected: Expectation) -> Text {
  verb = if expected is :min_version(_) { "Update" } else { "Set" }
  "{verb} {policy.own_check(check).title} to {wording(expected)}"
}

fn action_text(policy: Policy, action: Action) -> Text {
  match action {
    :change(change) => "{instruction(policy, change.check, change.expected)}."
    :restore_safeguard(restore) => {
      step = instruction(policy, restore.safeguard.check, restore.safeguard.expected)
      "{step}, so that {restore.exception} can cover {policy.own_check(restore.covers).title}."
    }
    :send_report(facts) => {
      titles = facts.checks.map(id => policy.own_check(id).title)
      "Send a fresh report that includes {titles.join(", ")}."
    }
    :resolve_conflict(conflict) => {
      title = policy.own_check(conflict.check).title
      "Ask IT about {title}, since its rules contradict each other: {conflict.sources.join(", ")}."
    }
    :review_groups => "Ask IT to review this laptop's groups."
  }
}

fn risk_text(policy: Policy, risk: Risk) -> Text {
  exception = "{risk.exception}, which covers {policy.own_check(risk.covers).title}"
  match risk.kept_by {
    some(expected) => "To keep {exception}, set it to {wording(expected)}."
    none => "This ends {exception}, so fix both at once."
  }
}

const conflict_warning =
  "No value keeps all of these. Fix each check that loses its exception at the same time."

fn fix_lines(policy: Policy, fix: Fix, number: Int, now: Moment) -> List<Text> {
  timing: Text = match fix.deadline {
    some(deadline) if deadline <= now => "Overdue"
    some(deadline) => "Before {when(deadline)}"
    none => "Now"
  }

  var lines: List<Text> = ["    {number}. {timing}: {action_text(policy, fix.action)}"]
  if fix.action is :change(change) {
    for risk in change.risks { lines.push("       {risk_text(policy, risk)}") }
    if change.has_conflicting_risks() { lines.push("       {conflict_warning}") }
  }

  advice = match fix.action {
    :change(change) => policy.own_check(change.check).advice
    :restore_safeguard(restore) => policy.own_check(restore.safeguard.check).advice
    :send_report(_) | :resolve_conflict(_) | :review_groups => none
  }

  if advice is some(text) { lines.push("       {text}") }
  lines
}

// Gives "step 1", "steps 1 and 2" or "steps 1, 2 and 3".
fn steps_text(numbers: [Int]) -> Text {
  list = numbers.map(number => "{number}").join(", ")
  (others, last) = list.cut_last(',')
  if last is some(number) { "steps {others} and {number.trim()}" } else { "step {list}" }
}

// A line for each exception whose steps will do in place of this check's own fix.
fn alternative_lines(fixes: [Fix], check: Name) -> List<Text> {
  var steps = Map<Name, List<Int>>()
  for index, fix in fixes {
    if fix.action is :restore_safeguard(restore) and restore.covers == check {
      steps.get_or_insert(restore.exception, []).push(index + 1)
    }
  }

  steps.map((exception, numbers) => {
    "       Or do {steps_text(numbers)} instead, to be covered by {exception}."
  })
}

fn review_text(policy: Policy, review: Review) -> Text {
  needs = review.failed_safeguards
    .map(rule => "{policy.own_check(rule.check).title} to be {wording(rule.expected)}")
    .join(", and ")

  match review.state {
    :active => "is active until {when(review.expires)}"
    :not_started if needs.is_empty() => "hasn't started yet"
    :not_started => "hasn't started yet, and will need {needs}"
    :expired => "expired at {when(review.expires)}"
    :unconfirmed => "can't be confirmed without a fresh report"
    :lapsed => "has lapsed: it needs {needs}"
  }
}

fn reported_text(finding: Finding) -> Text {
  value = finding.reported else return "not reported"
  if finding.freshness is :fresh {
    value.json()
  } else {
    "{value.json()} ({finding.freshness.name})"
  }
}

fn finding_lines(policy: Policy, finding: Finding) -> List<Text> {
  status = finding.status.name.replace("_", " ").pad_end(8)
  var lines: List<Text> = [
    "    {status}  {policy.own_check(finding.check).title}: {reported_text(finding)}",
  ]
  indent = " ".repeat(14)
  if finding.grace_began is some(began) {
    lines.push("{indent}grace began {when(began)}, and is given once in {days_between_graces} days")
  }

  for unmet in finding.unmet {
    lines.push("{indent}{unmet.source} needs {wording(unmet.expected)}, due {when(unmet.due)}")
  }

  for review in finding.exceptions {
    lines.push("{indent}exception {review.id} {review_text(policy, review)}")
  }

  lines
}

fn summary_lines(policy: Policy, assessment: Assessment) -> List<Text> {
  var lines: List<Text> = ["{assessment.laptop}: {assessment.standing.label}"]
  if assessment.next_deadline is some(deadline) {
    label = if deadline.at <= assessment.judged_at { "Missed deadline" } else { "Next deadline" }
    lines.push("  {label}: {when(deadline.at)}, for {policy.own_check(deadline.check).title}")
  }

  if assessment.report_by is some(moment) {
    lines.push("  Next report needed before {when(moment)}")
  }

  for group in assessment.unknown_groups { lines.push("  The policy has no group {group}.") }
  if assessment.findings.is_empty() { lines.push("  No check applies to this laptop.") }
  lines
}

// The policy has to be the one that the assessment was made with.
pub fn notice(policy: Policy, assessment: Assessment) -> Text {
  var lines = summary_lines(policy, assessment)
  if not assessment.fixes.is_empty() { lines.push("  To do:") }
  for index, fix in assessment.fixes {
    lines.append(fix_lines(policy, fix, index + 1, assessment.judged_at))
    if fix.action is :change(change) {
      lines.append(alternative_lines(assessment.fixes, change.check))
    }
  }

  if not assessment.findings.is_empty() { lines.push("  Checks:") }
  for finding in assessment.findings { lines.append(finding_lines(policy, finding)) }

  // Some of this comes from the laptop, which mustn't be able to forge a line or steer a terminal.
  lines.map(line => printf.replace_control_chars(line) + "\n").join("")
}
