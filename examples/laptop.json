{"events": [
  {"at": "2027-01-01T09:00:00Z", "browser": "laptop", "what": "session"},
  {"at": "2027-01-01T09:05:00Z", "browser": "laptop", "what": {"used": "bookmark"}},
  {"at": "2027-01-04T10:00:00Z", "browser": "laptop", "what": "session"},
  {"at": "2027-01-04T10:02:00Z", "browser": "laptop", "what": {"used": "bookmark"}},
  {"at": "2027-01-04T10:03:00Z", "browser": "laptop", "what": {"shown": {"prompt": "tags-tip", "cost": 2}}},
  {"at": "2027-01-04T10:04:00Z", "browser": "laptop", "what": {"snoozed": "tags-tip"}}
]}
