{
  "budget": { "points": 10, "window": "30d", "dismissal_cost": 1 },
  "quiet_after_error": "3d",
  "gap": "1d",
  "prompts": [
    { "id": "rate", "kind": "rating", "cost": 6, "save_up": true, "needs": { "age": "2w" } },
    { "id": "poll", "kind": "survey", "cost": 4, "needs": { "sessions": 20 } },
    { "id": "tags", "kind": "tip", "teaches": "tags", "cost": 2, "needs": { "sessions": 2 } },
    { "id": "sync", "kind": "tip", "teaches": "sync", "cost": 2, "needs": { "sessions": 3 } }
  ]
}
