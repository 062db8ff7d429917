{
  "changes": [
    {"number": 1, "count": {"item": "bolts", "quantity": 40}},
    {"number": 2, "count": {"item": "nuts", "quantity": 25}}
  ],
  "next": "b",
  "more": true,
  "floor": 5
}
