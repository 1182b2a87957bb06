{
  "overall_cap": 4,
  "groups": [{ "name": "acro", "cap": 2 }, { "name": "dance" }],
  "skills": [
    { "name": "back handspring", "value": 0.2, "group": "acro" },
    { "name": "front aerial", "value": 0.4, "group": "acro" },
    { "name": "layout", "value": 0.5, "group": "acro" },
    { "name": "split jump", "value": 0.2, "group": "dance" },
    { "name": "switch leap", "value": 0.3, "group": "dance" }
  ],
  "connections": [{ "skills": ["back handspring", "layout"], "bonus": 0.2 }],
  "connection_rules": [
    { "name": "mixed", "bonus": 0.1, "any_order": true,
      "steps": [{ "group": "acro", "min_value": 0.4 }, { "group": "dance" }] }
  ],
  "choreography": ["pose"]
}
