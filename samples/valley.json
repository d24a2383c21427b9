{
  "facts": ["renounced", "disinherited"],
  "groups": {
    "spouses": {"path": ["spouse"]},
    "children": {"path": ["child"]},
    "descendants": {"path": ["descendant"]},
    "parents": {"path": ["parent"]},
    "siblings": {"path": ["sibling"]},
    "those who renounced": {"path": ["anyone"], "having": ["renounced"]},
    "disinherited children": {"path": ["child"], "having": ["disinherited"]}
  },
  "exclusions": [
    {
      "id": "E1", "text": "Whoever has renounced the inheritance takes nothing.",
      "group": "those who renounced"
    },
    {
      "id": "E2", "text": "A disinherited child takes nothing, and nor does their line.",
      "group": "disinherited children", "descendants_too": true
    },
    {
      "id": "E3", "text": "Brothers and sisters take nothing while a descendant can inherit.",
      "group": "siblings", "when": [{"group": "descendants", "at_least": 1}]
    }
  ],
  "fixed_shares": [
    {
      "id": "F1", "text": "If there are descendants, the spouses share an eighth.",
      "group": "spouses", "share": "1/8", "when": [{"group": "descendants", "at_least": 1}]
    },
    {
      "id": "F2", "text": "If there are no descendants, the spouses share a half.",
      "group": "spouses", "share": "1/2", "when": [{"group": "descendants", "at_most": 0}]
    },
    {
      "id": "F3", "text": "Each parent takes a sixth.",
      "group": "parents", "share": "1/6", "each": true
    },
    {
      "id": "F4", "text": "Brothers and sisters share a third.",
      "group": "siblings", "share": "1/3"
    }
  ],
  "remainders": [
    {
      "id": "R1", "text": "The remainder goes to the children's branches equally.",
      "group": "children", "rank": 1, "passes_down": true
    },
    {
      "id": "R2", "text": "Failing descendants, the remainder goes to the parents' branches equally.",
      "group": "parents", "rank": 2, "passes_down": true
    }
  ]
}
