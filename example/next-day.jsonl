{"id": "ann-mac", "groups": ["mac", "finance"], "report": {"reported_at": "2027-01-08T08:00:00Z", "facts": {"encryption": {"value": true}, "macos": {"value": "15.3"}, "firewall": {"value": false}, "lock_minutes": {"value": 10}}}}
{"id": "bo-mac", "groups": ["mac"], "report": {"reported_at": "2027-01-08T08:00:00Z", "facts": {"encryption": {"value": true}, "macos": {"value": "15.3"}, "firewall": {"value": true}, "lock_minutes": {"value": 10}}}}
{"id": "cy-lab", "groups": ["lab"], "report": {"reported_at": "2027-01-08T08:00:00Z", "facts": {"encryption": {"value": true}, "firewall": {"value": false}, "lock_minutes": {"value": 10}, "vpn": {"value": "always_on"}}}}
{"id": "di-lab", "groups": ["lab"], "report": {"reported_at": "2027-01-08T08:00:00Z", "facts": {"encryption": {"value": true}, "firewall": {"value": false}, "lock_minutes": {"value": 10}, "vpn": {"value": "off"}}}}
{"id": "ed-mac", "groups": ["mac"], "report": {"reported_at": "2027-01-02T08:00:00Z", "facts": {"encryption": {"value": true}, "macos": {"value": "15.3"}, "firewall": {"value": true}, "lock_minutes": {"value": 10}}}}
