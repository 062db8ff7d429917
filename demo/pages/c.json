{
  "changes": [
    {"number": 6, "count": {"item": "washers", "quantity": 90}},
    {"number": 9, "count": {"item": "nuts", "quantity": 12}}
  ],
  "next": "d",
  "more": false,
  "floor": 9
}
