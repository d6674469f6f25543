{
  "sources": ["north", "east", "west"],
  "segments": ["n1", "n2", "n3", "n4", "n5", "e1", "e2", "w1", "w2"],
  "switches": [
    {"name": "north-breaker", "from": "north", "to": "n1", "controller": "North", "position": "closed"},
    {"name": "n1-n2", "from": "n1", "to": "n2", "controller": "North", "position": "closed"},
    {"name": "n2-n3", "from": "n2", "to": "n3", "controller": "North", "position": "closed"},
    {"name": "n3-n4", "from": "n3", "to": "n4", "controller": "North", "position": "closed"},
    {"name": "n4-n5", "from": "n4", "to": "n5", "controller": "North", "position": "closed"},
    {"name": "east-breaker", "from": "east", "to": "e1", "controller": "East", "position": "closed"},
    {"name": "e1-e2", "from": "e1", "to": "e2", "controller": "East", "position": "closed"},
    {"name": "east-tie", "from": "e2", "to": "n3", "controller": "East", "position": "open"},
    {"name": "west-breaker", "from": "west", "to": "w1", "controller": "West", "position": "closed"},
    {"name": "w1-w2", "from": "w1", "to": "w2", "controller": "West", "position": "closed"},
    {"name": "west-tie", "from": "w2", "to": "n4", "controller": "West", "position": "open"}
  ],
  "loads": {"n1": 100, "n2": 200, "n3": 300, "n4": 400, "n5": 200, "e1": 250, "e2": 250, "w1": 150, "w2": 150},
  "capacities": {"north": 1500, "east": 1200, "west": 900}
}
