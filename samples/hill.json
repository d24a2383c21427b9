{
  "facts": ["renounced", "disinherited", "farms the plot"],
  "groups": {
    "spouses": {"path": ["spouse"]},
    "children": {"path": ["child"]},
    "farming descendants": {"path": ["descendant"], "having": ["farms the plot"]},
    "those who renounced": {"path": ["anyone"], "having": ["renounced"]},
    "the disinherited": {"path": ["anyone"], "having": ["disinherited"]}
  },
  "exclusions": [
    {
      "id": "H1", "text": "Whoever has renounced the inheritance takes nothing.",
      "group": "those who renounced"
    },
    {
      "id": "H2", "text": "Whoever is disinherited takes nothing, but their children may.",
      "group": "the disinherited"
    }
  ],
  "fixed_shares": [
    {
      "id": "H3", "text": "The spouses share a third.",
      "group": "spouses", "share": "1/3"
    },
    {
      "id": "H4", "text": "Each descendant who farms the plot takes two fifths.",
      "group": "farming descendants", "share": "2/5", "each": true
    }
  ],
  "remainders": [
    {
      "id": "H5", "text": "The remainder goes to the children's branches equally.",
      "group": "children", "rank": 1, "passes_down": true
    },
    {
      "id": "H6", "text": "Failing descendants, the remainder goes to the spouses.",
      "group": "spouses", "rank": 2, "passes_down": false
    }
  ]
}
