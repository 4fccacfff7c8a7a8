ann-mac: in grace
  Next deadline: 2027-01-19 17:00 UTC, for macOS
  Next report needed before 2027-01-09 08:00 UTC
  To do:
    1. Before 2027-01-19 17:00 UTC: Update macOS to 15.3 or later.
       Open System Settings > General > Software Update.
    2. Before 2027-02-01 00:00 UTC: Set Screen lock (minutes) to between 1 and 5.
  Checks:
    passed    Disk encryption: true
    in grace  macOS: "15.2"
              macos-15.3 needs 15.3 or later, due 2027-01-19 17:00 UTC
    passed    Firewall: true
    in grace  Screen lock (minutes): 10
              finance-2027 needs at most 5, due 2027-02-01 00:00 UTC

bo-mac: blocked
  Missed deadline: 2026-12-24 17:00 UTC, for macOS
  To do:
    1. Overdue: Update macOS to 15.3 or later.
       Open System Settings > General > Software Update.
  Checks:
    passed    Disk encryption: true
    overdue   macOS: "15.1"
              macos-15.2 needs 15.2 or later, due 2026-12-24 17:00 UTC
              macos-15.3 needs 15.3 or later, due 2027-01-19 17:00 UTC
    passed    Firewall: true
    passed    Screen lock (minutes): 10

cy-lab: compliant
  Next deadline: 2027-03-01 00:00 UTC, for Firewall
  Next report needed before 2027-01-08 08:00 UTC
  To do:
    1. Before 2027-03-01 00:00 UTC: Set Firewall to true.
  Checks:
    passed    Disk encryption: true
    waived    Firewall: false
              company needs true, due 2026-06-01 00:00 UTC
              exception EX-7 is active until 2027-03-01 00:00 UTC
    passed    Screen lock (minutes): 10

di-lab: blocked
  Missed deadline: 2026-06-01 00:00 UTC, for Firewall
  To do:
    1. Overdue: Set VPN to always_on, so that EX-8 can cover Firewall.
    2. Overdue: Set Firewall to true.
       Or do step 1 instead, to be covered by EX-8.
  Checks:
    passed    Disk encryption: true
    overdue   Firewall: false
              company needs true, due 2026-06-01 00:00 UTC
              exception EX-8 has lapsed: it needs VPN to be always_on
    passed    Screen lock (minutes): 10

ed-mac: unknown
  To do:
    1. Now: Send a fresh report that includes macOS, Firewall, Screen lock (minutes).
  Checks:
    passed    Disk encryption: true
    unknown   macOS: "15.3" (stale)
    unknown   Firewall: true (stale)
    unknown   Screen lock (minutes): 10 (stale)

