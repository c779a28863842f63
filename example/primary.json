{
  "parties": ["DEM", "REP"],
  "divisions": {
    "wards": {"area": "city", "districts": ["ward-1", "ward-2"]}
  },
  "jurisdictions": {
    "county": {"rotation": {"by": "precinct", "order": ["P3", "P1", "P2", "P4"]}}
  },
  "contests": [
    {
      "id": "sheriff-d", "title": "Sheriff", "jurisdiction": "county", "districts": ["county"],
      "parties": ["DEM"],
      "candidates": [{"name": "Ann Lee"}, {"name": "Bo Diaz"}]
    },
    {
      "id": "council-2-r", "title": "City Council, Ward 2", "jurisdiction": "county", "districts": ["ward-2"],
      "parties": ["REP"],
      "candidates": [{"name": "Eve Stone"}, {"name": "Dev Rao"}]
    },
    {"id": "bond", "title": "School Bond", "jurisdiction": "county", "districts": ["school"]}
  ]
}
