# Reviews

## 2027-01-07, at 5792dd4
**No bug found.** Some answers follow the written rules and could still hurt. Those are listed below
for the owner to decide.

### What was tried
- A separate model against the built command, on 250 drawn policies with replaced updates,
  exceptions and grace, each for 16 runs with a history. All 80,000 judgments agreed on statuses,
  deadlines, `unmet` and `required_by`. Leaving out the unreleased updates changed no JSON. Where
  the facts were fresh and only settings were asked for, doing the fixes made the laptop compliant.
- Replacements released before, at and after the older deadline, and each kind that's refused.
- Odd versions, control characters, repeated keys and lines, a byte order mark, deep nesting, an
  80 MB line, odd times, and the largest `grace_hours` and `max_age_hours`, saved and read back.
- A history that's cut short, empty, behind a link or replaced during a run. A full or closed
  output, the command piped into itself, and eight saves at once, 150 times. No record was lost.
- The library from another program, with a policy and a record written as JSON and read back.
- slow/large.sh (9 to 14 s a run), and 50,000 laptops against 1,000 updates that each replace all
  before them (1 s) or 500 baselines of 51 rules (21 s). Also 100,000 lines that tie (under 1 s).

### For the owner to decide
Each of these was seen, and the worst is first. Times are UTC, in 2027, and facts are fresh for 72
hours. `os-15.2` is due on January 11 at 00:00, and a baseline that's past due needs Firewall true.

1. **An ordinary edit to the policy can restart a missed deadline,** which SPEC.md says a newer
   update never does. NOTES.md asks about a backdated `released`, but no false date is needed.
   Should a run with a history warn of this, or keep the block?
   - `os-15.3` was released on January 5 and is due on January 19. On January 12, L1 reports "15.1",
     and is blocked and saved. IT adds `"replaces": ["os-15.2"]` to `os-15.3`. An hour later L1 is
     in grace until January 19, with no warning and exit code 0.
   - L1 is blocked and saved on January 11 at 08:00. IT then adds a replacement, released that day
     at 00:00 and due on January 25. At noon L1 is in grace until January 25.
2. **One line from the future can keep a laptop from ever being blocked.** Firewall has 48
   `grace_hours`, and passed on January 1. Each later file has L1's fresh Firewall false, and a
   leftover L1 line dated 2051 with true. On January 7, January 20 and March 31, L1 is unknown, and
   the real line is set aside, with exit code 2. NOTES.md says that such a line keeps grace from
   beginning, but not that the block never comes. Should the real line begin it?
3. **An older report overrules a newer one from an earlier run,** as when an old export is fed in
   again. Both cases exit with 0. Should a record keep its value's date?
   - L1 is blocked and saved on a January 7 report of Firewall false. An hour later it's judged on
     its January 6 report of true. It's compliant, and the bad value is forgotten.
   - With 48 `grace_hours`, L1 passes on January 7, and is then judged on a November report of
     false. That uses up its grace, so a real slip on January 20 blocks it at once.
4. **Replacements that keep coming in time never block anyone.** With one a week, each due after two
   weeks, a laptop that has installed none of 53 is still in grace on December 31. The ticket's
   case 4 asks for this. Should there be a limit, or should README.md advise a baseline as a floor?
5. **A replacement can block a laptop before the date that it was told.** On January 4 at 23:00, L1
   has until January 11. A replacement that's released and due on January 5 blocks it an hour later.
   NOTES.md allows this. Should a replacement that's due before the older update be refused?
6. **An old safeguard or a mistyped group turns a saved block into unknown.** L1 is blocked because
   its exception's VPN is off, and next reports VPN true as observed in November. Or it's blocked in
   `mac`, and its next line says `Mac`. Firewall is freshly false in both. This matters if unknown
   laptops keep their access.
7. **A newest line that can't be read leaves an older one to be judged.** With Firewall true on
   January 6, and false on January 7 in a line with an unknown field, L1 is compliant. The exit code
   is 2, but the message names only the line, and the notice gives no sign of it.
8. **An exception for a version also covers a later emergency update.** L1 has "15.1" and an OS
   exception until March 1. It stays compliant after an update that's due at its release.
9. **A clock that's one second fast makes a good laptop unknown.** NOTES.md says to use the
   receiving server's time for `reported_at`, but README.md doesn't.
