{
  "divisions": {
    "wards": {"area": "city", "districts": ["ward-1", "ward-2"]}
  },
  "jurisdictions": {
    "county": {
      "names": "alphabetical",
      "rotation": {"by": "precinct", "order": ["P3", "P1", "P2", "P4"]}
    },
    "city": {"names": "as_listed"}
  },
  "contests": [
    {
      "id": "sheriff", "title": "Sheriff", "jurisdiction": "county", "districts": ["county"],
      "candidates": [
        {"name": "Ann Lee", "sort_name": "Lee, Ann"},
        {"name": "Bo Diaz", "sort_name": "Diaz, Bo"},
        {"name": "Cy Park", "sort_name": "Park, Cy"}
      ]
    },
    {
      "id": "council-2", "title": "City Council, Ward 2", "jurisdiction": "city", "districts": ["ward-2"],
      "candidates": [{"name": "Eve Stone"}, {"name": "Dev Rao"}]
    },
    {"id": "bond", "title": "School Bond", "jurisdiction": "county", "districts": ["school"]}
  ]
}
