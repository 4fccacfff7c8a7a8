{
  "groups": ["mac", "finance", "lab"],
  "checks": [
    {"id": "encryption", "title": "Disk encryption", "kind": "flag", "max_age_hours": 168},
    {"id": "macos", "title": "macOS", "kind": "version", "max_age_hours": 72,
     "advice": "Open System Settings > General > Software Update."},
    {"id": "firewall", "title": "Firewall", "kind": "flag", "max_age_hours": 72, "grace_hours": 48},
    {"id": "lock_minutes", "title": "Screen lock (minutes)", "kind": "number", "max_age_hours": 72},
    {"id": "vpn", "title": "VPN", "kind": "choice", "max_age_hours": 24}
  ],
  "baselines": [
    {"id": "company", "due": "2026-06-01T00:00:00Z", "rules": [
      {"check": "encryption", "expected": {"equals": true}},
      {"check": "firewall", "expected": {"equals": true}},
      {"check": "lock_minutes", "expected": {"between": [1, 15]}}
    ]},
    {"id": "finance-2027", "groups": ["finance"], "due": "2027-02-01T00:00:00Z", "max_age_hours": 48,
     "rules": [{"check": "lock_minutes", "expected": {"at_most": 5}}]}
  ],
  "updates": [
    {"id": "macos-15.2", "groups": ["mac"], "check": "macos", "version": "15.2",
     "released": "2026-12-10T00:00:00Z", "due": "2026-12-24T17:00:00Z"},
    {"id": "macos-15.3", "groups": ["mac"], "check": "macos", "version": "15.3",
     "released": "2027-01-05T00:00:00Z", "due": "2027-01-19T17:00:00Z"}
  ],
  "exceptions": [
    {"id": "EX-7", "laptop": "cy-lab", "check": "firewall", "approved_by": "security",
     "starts": "2026-12-01T00:00:00Z", "expires": "2027-03-01T00:00:00Z",
     "safeguards": [{"check": "vpn", "expected": {"one_of": ["always_on"]}}]},
    {"id": "EX-8", "laptop": "di-lab", "check": "firewall", "approved_by": "security",
     "starts": "2026-12-01T00:00:00Z", "expires": "2027-03-01T00:00:00Z",
     "safeguards": [{"check": "vpn", "expected": {"one_of": ["always_on"]}}]}
  ]
}
