{
  "streets": [
    {"id": "north-1", "from": "S", "to": "A", "meters": 200, "one_way": true},
    {"id": "north-2", "from": "A", "to": "N", "meters": 300, "one_way": true},
    {"id": "south-1", "from": "N", "to": "B", "meters": 300, "one_way": true},
    {"id": "south-2", "from": "B", "to": "S", "meters": 200, "one_way": true},
    {"id": "gap", "from": "A", "to": "B", "meters": 15, "one_way": true},
    {"id": "elm", "from": "B", "to": "Gate", "meters": 80},
    {"id": "yard", "from": "Gate", "to": "Y", "meters": 40}
  ],
  "barriers": ["Gate"],
  "restrictions": [
    {"id": "no-u-turn", "kind": "ban", "streets": ["north-1", "gap", "south-2"], "at": "A"}
  ],
  "pickups": [
    {"id": "hotel", "street": "north-1", "meters": 150},
    {"id": "station", "street": "south-2", "meters": 60},
    {"id": "depot", "street": "yard", "meters": 30}
  ]
}
