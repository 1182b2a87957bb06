{
  "overall_cap": 5,
  "connections_pay": "once",
  "groups": [
    { "name": "acro", "cap": 3 },
    { "name": "dance", "cap": 3 },
    { "name": "dismount" }
  ],
  "skills": [
    { "name": "back handspring", "value": 0.2, "group": "acro" },
    { "name": "back tuck", "value": 0.3, "group": "acro" },
    { "name": "layout", "value": 0.5, "group": "acro" },
    { "name": "front aerial", "value": 0.4, "group": "acro" },
    { "name": "split jump", "value": 0.2, "group": "dance" },
    { "name": "switch leap", "value": 0.3, "group": "dance" },
    { "name": "ring leap", "value": 0.4, "group": "dance" },
    { "name": "double pike", "value": 0.5, "group": "dismount" }
  ],
  "connections": [
    { "skills": ["back handspring", "layout"], "bonus": 0.2 },
    { "skills": ["switch leap", "back tuck"], "bonus": 0.1 },
    { "skills": ["front aerial", "split jump"], "bonus": 0.1 },
    { "skills": ["back handspring", "back handspring", "double pike"], "bonus": 0.1 }
  ]
}
