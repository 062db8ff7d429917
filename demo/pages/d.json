{
  "changes": [],
  "next": "d",
  "more": false,
  "floor": 9
}
