# Reviews
The owner has since decided on all that these two reviews list. The bug and gaps 1, 2, 3 and 10 were
fixed, and the other gaps are settled as built.

## 2027-01-07, at 5792dd4
**No bug found.** Some answers follow the written rules and could still hurt. Those are listed below
for the owner to decide.

### What was tried
- A separate model against the built command, on 250 drawn policies with replaced updates,
  exceptions and grace, each for 16 runs with a history. All 80,000 judgments agreed on statuses,
  deadlines, `unmet` and `required_by`. Leaving out the unreleased updates changed no JSON. Where
  the facts were fresh and only settings were asked for, doing the fixes made the laptop compliant.
- Replacements released before, at and after the older deadline, and each kind that's refused.
- Odd versions, control characters, repeated keys and lines, a byte order mark, deep nesting, an
  80 MB line, odd times, and the largest `grace_hours` and `max_age_hours`, saved and read back.
- A history that's cut short, empty, behind a link or replaced during a run. A full or closed
  output, the command piped into itself, and eight saves at once, 150 times. No record was lost.
- The library from another program, with a policy and a record written as JSON and read back.
- slow/large.sh (9 to 14 s a run), and 50,000 laptops against 1,000 updates that each replace all
  before them (1 s) or 500 baselines of 51 rules (21 s). Also 100,000 lines that tie (under 1 s).

### For the owner to decide
Each of these was seen, and the worst is first. Times are UTC, in 2027, and facts are fresh for 72
hours. `os-15.2` is due on January 11 at 00:00, and a baseline that's past due needs Firewall true.

1. **An ordinary edit to the policy can restart a missed deadline,** which SPEC.md says a newer
   update never does. NOTES.md asks about a backdated `released`, but no false date is needed.
   Should a run with a history warn of this, or keep the block?
   - `os-15.3` was released on January 5 and is due on January 19. On January 12, L1 reports "15.1",
     and is blocked and saved. IT adds `"replaces": ["os-15.2"]` to `os-15.3`. An hour later L1 is
     in grace until January 19, with no warning and exit code 0.
   - L1 is blocked and saved on January 11 at 08:00. IT then adds a replacement, released that day
     at 00:00 and due on January 25. At noon L1 is in grace until January 25.
2. **One line from the future can keep a laptop from ever being blocked.** Firewall has 48
   `grace_hours`, and passed on January 1. Each later file has L1's fresh Firewall false, and a
   leftover L1 line dated 2051 with true. On January 7, January 20 and March 31, L1 is unknown, and
   the real line is set aside, with exit code 2. NOTES.md says that such a line keeps grace from
   beginning, but not that the block never comes. Should the real line begin it?
3. **An older report overrules a newer one from an earlier run,** as when an old export is fed in
   again. Both cases exit with 0. Should a record keep its value's date?
   - L1 is blocked and saved on a January 7 report of Firewall false. An hour later it's judged on
     its January 6 report of true. It's compliant, and the bad value is forgotten.
   - With 48 `grace_hours`, L1 passes on January 7, and is then judged on a November report of
     false. That uses up its grace, so a real slip on January 20 blocks it at once.
4. **Replacements that keep coming in time never block anyone.** With one a week, each due after two
   weeks, a laptop that has installed none of 53 is still in grace on December 31. The ticket's
   case 4 asks for this. Should there be a limit, or should README.md advise a baseline as a floor?
5. **A replacement can block a laptop before the date that it was told.** On January 4 at 23:00, L1
   has until January 11. A replacement that's released and due on January 5 blocks it an hour later.
   NOTES.md allows this. Should a replacement that's due before the older update be refused?
6. **An old safeguard or a mistyped group turns a saved block into unknown.** L1 is blocked because
   its exception's VPN is off, and next reports VPN true as observed in November. Or it's blocked in
   `mac`, and its next line says `Mac`. Firewall is freshly false in both. This matters if unknown
   laptops keep their access.
7. **A newest line that can't be read leaves an older one to be judged.** With Firewall true on
   January 6, and false on January 7 in a line with an unknown field, L1 is compliant. The exit code
   is 2, but the message names only the line, and the notice gives no sign of it.
8. **An exception for a version also covers a later emergency update.** L1 has "15.1" and an OS
   exception until March 1. It stays compliant after an update that's due at its release.
9. **A clock that's one second fast makes a good laptop unknown.** NOTES.md says to use the
   receiving server's time for `reported_at`, but README.md doesn't.

## 2027-01-07, a second look, at e07bc19
**One bug found,** in the list of fixes. No standing or deadline was wrong.

### The bug: a fix that has to end an exception doesn't say so
A new baseline moves L1 off the legacy VPN. Each VPN that it allows keeps only one of L1's two
exceptions. Judge this policy and laptop with `--at 2027-01-07T12:00:00Z`:

```json
{"checks": [
  {"id": "fw", "title": "Firewall", "kind": "flag", "max_age_hours": 72},
  {"id": "av", "title": "Antivirus", "kind": "flag", "max_age_hours": 72},
  {"id": "vpn", "title": "VPN", "kind": "choice", "max_age_hours": 72}],
 "baselines": [
  {"id": "company", "due": "2026-12-01T00:00:00Z", "rules": [
    {"check": "fw", "expected": {"equals": true}}, {"check": "av", "expected": {"equals": true}}]},
  {"id": "new-vpn", "due": "2027-01-10T00:00:00Z", "rules": [
    {"check": "vpn", "expected": {"one_of": ["tunnel", "proxy"]}}]}],
 "exceptions": [
  {"id": "E1", "laptop": "L1", "check": "fw", "approved_by": "security",
   "starts": "2026-12-01T00:00:00Z", "expires": "2027-03-01T00:00:00Z",
   "safeguards": [{"check": "vpn", "expected": {"one_of": ["legacy", "tunnel"]}}]},
  {"id": "E2", "laptop": "L1", "check": "av", "approved_by": "security",
   "starts": "2026-12-01T00:00:00Z", "expires": "2027-03-01T00:00:00Z",
   "safeguards": [{"check": "vpn", "expected": {"one_of": ["legacy", "proxy"]}}]}]}
```

```json
{"id": "L1", "groups": [], "report": {"reported_at": "2027-01-07T11:00:00Z", "facts": {"fw": {"value": false}, "av": {"value": false}, "vpn": {"value": "legacy"}}}}
```

**The right answer** warns that step 1 ends one of the exceptions whichever value is chosen, so
Firewall or Antivirus has to be fixed with it. NOTES.md says: "When a check's own fix has to end an
exception, it warns that both checks have to be fixed at once."

**The program** says that each exception can be kept, and that the other fixes can wait until March:

```text
    1. Before 2027-01-10 00:00 UTC: Set VPN to tunnel or proxy.
       To keep E1, which covers Firewall, set it to tunnel.
       To keep E2, which covers Antivirus, set it to proxy.
    2. Before 2027-03-01 00:00 UTC: Set Firewall to true.
    3. Before 2027-03-01 00:00 UTC: Set Antivirus to true.
```

Neither `kept_by` is null in the JSON. L1 is in grace, but once it reports "tunnel" it's blocked for
Antivirus, and with "proxy" it's blocked for Firewall.

### What else was tried
- Whether the dates that an employee is told come true: 30,000 drawn laptops with up to seven
  exceptions each, on 150 policies, judged 15 more times on the same report with a history. None was
  blocked before its next deadline. Each that was compliant or in grace stayed one of those until
  just that date or its next report's. Shuffling the policy's lists changed no standing or date.
- Doing each fix at its own deadline, or its "Or" steps, for 12,456 of those laptops. None was
  blocked or turned unknown while the exceptions that it chose lasted.
- Malformed expectations and dates, numbers at the 53-bit and 64-bit limits (saved and read back),
  and a policy built from a `Definition` in another program, a microsecond before and at each date.
- Input and a history through pipes, odd history paths, a hard link, the file's mode across a save,
  and SIGINT, SIGTERM and SIGHUP while reading.
- 5,000 laptops with 400 checks, or in 20 of 500 groups with age limits, or with four lapsed
  exceptions each. Also 1,000 checks, and one laptop with 400 lapsed exceptions. None took 3 s.

### More for the owner to decide
Each of these was seen, and the worst is first. Times are UTC, in 2027.

10. **"Next report needed" can be too late to avoid a block.** L1 is told to fix Firewall before
    January 9 at 12:00, and to report before January 10 at 11:00. With no new report it's blocked on
    January 9, even if its user has made the fix. Should the notice ask for a report by the deadline?
11. **One mistyped `--at` with `--save` locks the history.** A run at 2072-01-07 saves and exits with
    0. Runs at the real time are then refused, until the file is restored, edited or deleted.
    Should a save at a time that's well ahead of the clock be refused?
12. **Announcing a stricter baseline takes away grace for a slip.** Lock has 48 `grace_hours` and
    must be at most 15. L1 passes with 10. IT adds "at most 5", due in June, and L1 is saved as in
    grace. Its first slip, to 30 on January 7, blocks it at once. Should that slip get grace?
13. **A fact that no check names can drop a laptop from the output,** though NOTES.md says that such
    facts are ignored. With an extra fact whose value is `"\ud83d"` (a cut emoji) or Latin-1 text,
    or that has a `unit`, a blocked laptop's line is skipped. The exit code is 2, and the message
    names neither the laptop nor the fact. Should the rest of the line be judged?
14. **The clock is read before the laptops are.** Without `--at`, a good report that's dated a second
    after the run starts and then piped in is misdated, and its laptop is unknown. So a live export
    can hit gap 9 even when every clock is right.
15. **A version with a suffix, such as macOS's "13.3.1 (a)", is unreadable.** With 15.2 overdue, that
    laptop is unknown and not blocked, and is told only to report again. One that was saved with
    "15.1" stays blocked on "15.2 (a)", and its notice shows only the old value.
16. **A way back in can go unoffered.** E1 covers Firewall if VPN is "always_on", as the baseline also
    asks. E2 lets VPN be "on_demand". With that value L1 is blocked, and is told to set Firewall now
    and VPN by March 1. Setting VPN alone makes it compliant, but there's no "Or" line.
