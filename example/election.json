{
  "divisions": {
    "wards": {"area": "city", "districts": ["ward-1", "ward-2"]}
  },
  "contests": [
    {
      "id": "sheriff", "title": "Sheriff", "districts": ["county"],
      "candidates": [{"name": "Ann Lee"}, {"name": "Bo Diaz"}, {"name": "Cy Park"}]
    },
    {
      "id": "council-2", "title": "City Council, Ward 2", "districts": ["ward-2"],
      "candidates": [{"name": "Eve Stone"}, {"name": "Dev Rao"}]
    },
    {"id": "bond", "title": "School Bond", "districts": ["school"]}
  ]
}
