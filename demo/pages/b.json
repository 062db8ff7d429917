{
  "changes": [
    {"number": 5, "count": {"item": "bolts", "quantity": 32}},
    {"number": 6, "count": {"item": "washers", "quantity": 90}}
  ],
  "next": "c",
  "more": true,
  "floor": 5
}
