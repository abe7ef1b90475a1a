{"events": [
  {"at": "2027-01-15T18:00:00Z", "browser": "phone", "what": "session"},
  {"at": "2027-01-15T18:01:00Z", "browser": "phone", "what": {"used": "tags"}},
  {"at": "2027-01-15T18:02:00Z", "browser": "phone", "what": {"opted_out": {"kind": "survey"}}},
  {"at": "2027-01-15T18:30:00Z", "browser": "phone", "what": "error"}
]}
