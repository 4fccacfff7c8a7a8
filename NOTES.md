# Notes

## Open questions about the spec
- **Which baseline wins?** All of them: a laptop has to meet every baseline of its groups, so the
  strictest rule wins and only an exception loosens one. No layer overrides another.
- **When does grace start?** The library sees only the latest report, so it can't know when a
  setting went wrong. Grace is therefore the time before a deadline that the policy gives. A
  setting that goes wrong after its baseline's deadline blocks the laptop at once.
- **Does a stale report still prove a failure?** Yes. Otherwise a blocked laptop could become
  merely unknown by going silent. A new report that leaves the fact out does make it unknown, as
  nothing is remembered, so whoever grants access shouldn't treat unknown as compliant.
- **Is a lapse permanent?** No. An unexpired exception counts again once its safeguards hold.

## Rules that must always hold
1. A stale report never shows my laptop as compliant, or in grace.
2. An exception covers me only between its dates, and only while every safeguard that it relies on
   is seen to hold.
3. A newer update never restarts a deadline that I have already missed.
4. Every check that applies to my laptop is in its report exactly once.
5. I'm never blocked unless my laptop reported something that breaks a rule whose deadline has come.
6. Being in one more group never gets me out of a rule.
7. If I do what the list of fixes says, my laptop is compliant.
