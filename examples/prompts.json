{
  "budget": { "points": 10, "window": "30d", "dismissal_cost": 2 },
  "quiet_after_error": "3d",
  "quiet_after_update": "1h",
  "gap": "1d",
  "prompts": [
    {
      "id": "tags-tip",
      "kind": "tip",
      "teaches": "tags",
      "cost": 2,
      "needs": { "uses": { "bookmark": 2 } }
    },
    {
      "id": "rate-us",
      "kind": "rating",
      "cost": 6,
      "needs": { "sessions": 2, "age": "2w" },
      "snooze": "2w",
      "backoff": "30d"
    },
    {
      "id": "release-survey",
      "kind": "survey",
      "cost": 4,
      "needs": { "sessions": 5 },
      "max_showings": 1,
      "again_after_update": true
    }
  ]
}
