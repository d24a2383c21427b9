{
  "deceased": "p1",
  "people": [
    {"id": "p1", "name": "Anton", "survived": false},
    {"id": "p2", "name": "Berta", "survived": true, "spouses": ["p1"]},
    {"id": "p3", "name": "Clara", "survived": true, "parents": ["p1", "p2"]},
    {"id": "p4", "name": "Dario", "survived": false, "parents": ["p1", "p2"]},
    {"id": "p5", "name": "Emil", "survived": true, "parents": ["p1"], "facts": ["disinherited"]},
    {"id": "p6", "name": "Fenna", "survived": true, "parents": ["p3"]},
    {"id": "p7", "name": "Goran", "survived": true, "parents": ["p4"]},
    {"id": "p8", "name": "Hana", "survived": true, "parents": ["p4"]},
    {"id": "p9", "name": "Ivo", "survived": true, "parents": ["p5"]},
    {"id": "p10", "name": "Jana", "survived": true, "parents": ["p3"]}
  ],
  "since": [
    {"born": "p10"},
    {"died": "p3"},
    {"died": "p2", "facts": {"p7": ["renounced"]}}
  ]
}
