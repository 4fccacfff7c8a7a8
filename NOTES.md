# Notes

## Open questions about the spec
None.

## Rules that must always hold
These hold with a record or without one, except where they speak of a record.
1. A stale report never shows my laptop as compliant, or in grace.
2. An exception covers me only between its dates, and only while every safeguard that it relies on
   is seen to hold.
3. A newer update never restarts a deadline that I have already missed. Once my record has seen the
   miss, that holds whenever a replacement is added and however it's dated.
4. Before its release, an update changes nothing that I'm told, even if it replaces others.
5. Every check that applies to my laptop is in its report exactly once.
6. I'm never blocked unless my laptop reported something that breaks a rule whose deadline has come.
7. Being in one more group never gets me out of a rule.
8. If I do what the list of fixes says, my laptop is compliant. That holds if I restore an exception
   that it offers in place of a check's own fix, as by the steps that an "Or" line names.
9. A check's own fix never makes another check worse without warning me. Restoring an exception as
   the list says never makes any check worse, or leaves one worse than a fresh report alone would.
10. My laptop is printed once, and the order of its lines never changes its standing.
11. I'm never told that my next report can wait until after my next deadline.
12. Once my record has seen a check block me, only a fresh value, an exception, or a change to the
    policy or my groups lifts the block.
13. While my record is kept, a check's grace begins at most once in 30 days, and neither judging
    again nor another report moves its end.
14. A report that's older than one in my record never changes my standing or my record.

## Other rules
- Every baseline of a laptop's groups applies, so the strictest rule wins and only an exception
  loosens one. A baseline also wins over an exception's safeguard, and such a policy is accepted.
- Without `grace_hours`, a setting that goes wrong after its baseline's deadline blocks the laptop
  at once, even with a record.
- The bad value that begins grace may be a stale one, one that an exception covers, or a kept one
  that a new policy or group has made bad. If a check's first bad value begins none, it has to pass
  again first. Being waived, or good but stale, isn't passing.
- A grace that has begun keeps its end, even if `grace_hours` is changed or taken out.
- Whether a baseline is due soon enough to begin grace, and whether a kept value or the report's own
  is due first, both go by the dates as grace has moved them.
- A stale bad value still blocks. Without a record, a new report that leaves it out makes the check
  unknown.
- A kept value that's good, or is no longer of its check's kind, is neither judged nor shown.
- If an exception covers a kept bad value, and the report has no readable one, the fixes also ask
  for a report of it. Changing the setting alone would leave the bad value in the record.
- A lapse isn't permanent. An unexpired exception counts again once its safeguards hold.
- When a check's own fix has to end an exception, it warns that both checks have to be fixed at
  once. The covered check keeps its own date. The warning that no value keeps them all goes by the
  "To keep" lines alone, even if two of those exceptions cover the same check.
- A deadline, an expiry and an age limit each take effect at their very moment. A release and an
  exception's start do too.
- When an exception expires or lapses, the rule's own deadline is back, with no new grace.
- An exception counts toward the deadline only while its safeguards hold. A renewal that starts no
  later than the old one ends carries the deadline on.
- To keep two major versions, give each a group, since any higher version meets an update.
- A replacement's date counts even if it's earlier than the older update's, with no warning before
  its release. If two replace the same update, both are asked for, unless one replaces the other.
- A replacement that's released at the very moment that the older update is due is in time.
- An update that was replaced after it was due is in `unmet` and `required_by` only while the judged
  value is below its version. Reaching that version is enough to lift its block.
- A record keeps a missed update by its id, for good. So the miss counts again if the laptop goes
  back to an older version, or the update is taken out and put back. If IT edits that update, its
  new version and date count. A stale, misdated or kept value can miss an update too.
- An id or a group that's repeated in an update's `replaces` or `groups` counts once. An update for
  all laptops doesn't have the same groups as one that lists every group.
- An exception for a version check also covers later updates. To set a floor, give it a safeguard on
  that same check.
- A safeguard is tested only on what it expects, and no exception or grace stands in for it. If it's
  missing or unreadable, the exception lapses. If it held but isn't fresh, an overdue check is
  unknown. A check that's only a safeguard is shown under its exception, and not as a finding.
- An exception covers a fact that the laptop can't report, as long as the report itself is fresh.
- A fact that's dated after its report is never taken as fresh.
- Baselines that contradict each other are still enforced, and the fix is to ask IT.
- Fixes that are equally urgent are in the order of the policy's checks. The fixes that restore an
  exception come before the check's own fix, and either all of them or that one will do.
- "Or" lines come after a fix's warnings and advice, in the list's order. A fix that asks for a
  report, or to ask IT, has none.
- An exception that hasn't started is shown as not started, even if a safeguard fails.
- An exception's safeguards are offered as a fix only if it would then cover the check from now on,
  and past its deadline. So one that hasn't started is offered only as a renewal that leaves no gap.
- If a check's judged value meets all its rules and updates, its lapsed exception's safeguards
  aren't asked for, though the finding still shows that it has lapsed. A fact that's missing or
  unreadable does get offers of an exception.
- A fix that asks for a waived fact in a report keeps that check's own date. It says when that fact
  is needed, and the next report may be needed sooner.
- A stale good value's next report is asked for the safeguards of an exception that's in use.
- A fix that restores a safeguard asks for a value that also meets that check's own rules, unless
  it's the check that's covered, and every safeguard that's in use or offered. If there's no such
  value, the exception isn't offered. Of two that can't both be restored, the first is.
- An offered exception's safeguard that holds gets a fix too, if its check's own fix could break it.
  Any of its safeguards that's stale, missing or unreadable is asked for in the next report.
- An exception is in use if its check isn't passed, its safeguards hold, and it covers some time
  between now and the check's deadline. That includes one that waits for a fresh report. A fix warns
  of each that it could end, even if the check has another to fall back on.
- Facts that no check names are ignored. An unknown field in a policy or a laptop is refused.
- A number has to be written as a whole one, so 10.0 is unreadable.
- A time after the year 9999, as from a huge age limit, is shown as the end of 9999 in a notice. In
  the JSON it has a sign and a six-digit year, which isn't RFC 3339.
- An exception for a laptop that isn't in the file is ignored.
- A line that's skipped for an old report counts as one that couldn't be read, in the order of the
  messages and the laptops, and for `--laptop`. A laptop with no other line isn't printed.
- A report counts as the record's latest even if it has no fact that can be read.
- A line that's set aside is named even if `--laptop` asks for another laptop. These come after the
  lines that couldn't be read, a laptop at a time.
- Of lines that tie with the same standing, only one is saved, so their order can show in a later
  run.
- A line from the future is still judged with what the real line left. So a bad one can use up a
  grace, and one that lacks an exception's safeguard can be blocked by the real line's bad value.
- If reading the laptops fails partway, none is printed, as a later report may have been missed.
  Nothing is saved then, or when `--laptop` names a laptop that isn't in the file.
- The history's last save is the time that its run judged at, even if it printed no laptop.
- Times are compared to the microsecond, so two reports that are closer than that can tie.
