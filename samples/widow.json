{
  "deceased": "p1",
  "people": [
    {"id": "p1", "name": "Anton", "survived": false},
    {"id": "p2", "name": "Berta", "survived": true, "spouses": ["p1"]}
  ]
}
