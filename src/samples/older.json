{
  "species": "Frog",
  "report": {
    "best_category": "Critically Endangered (CR) under B1, B2",
    "plausible_span": "LC to CR",
    "criteria_met": [
      "B1 CR range < 100 and decline > 0 (decline 1%; range 4 km²)",
      "B2 CR squares < 3 and decline > 0 (decline 1%; squares 1)",
      "B1 EN range < 5,000 and decline > 0 (decline 1%; range 4 km²)",
      "B2 EN squares < 125 and decline > 0 (decline 1%; squares 1)",
      "B1 VU range < 20,000 and decline > 0 (decline 1%; range 4 km²)",
      "B2 VU squares < 500 and decline > 0 (decline 1%; squares 1)",
      "B1 NT range < 30,000 and decline > 0 (decline 1%; range 4 km²)",
      "B2 NT squares < 750 and decline > 0 (decline 1%; squares 1)"
    ],
    "unknowns": [
      "Enclosing range (no high figure) could give LC to CR together with other unknowns",
      "Occupied squares (no high figure) could give LC to CR together with other unknowns"
    ]
  },
  "population": {
    "low": "1,000,000",
    "best": "1,000,000",
    "high": "1,000,000"
  },
  "decline_percent": {
    "low": "1",
    "best": "1",
    "high": "1"
  },
  "is_survey_complete": false,
  "criteria": [
    "A2 CR decline >= 80",
    "A2 EN decline >= 50",
    "A2 VU decline >= 30",
    "A2 NT decline >= 20",
    "B1 CR range < 100 and decline > 0",
    "B1 EN range < 5,000 and decline > 0",
    "B1 VU range < 20,000 and decline > 0",
    "B1 NT range < 30,000 and decline > 0",
    "B2 CR squares < 3 and decline > 0",
    "B2 EN squares < 125 and decline > 0",
    "B2 VU squares < 500 and decline > 0",
    "B2 NT squares < 750 and decline > 0",
    "C1 CR population < 250 and decline >= 25",
    "C1 EN population < 2,500 and decline >= 20",
    "C1 VU population < 10,000 and decline >= 10",
    "C1 NT population < 15,000 and decline >= 10",
    "D CR population < 50",
    "D EN population < 250",
    "D VU population < 1,000",
    "D NT population < 1,500"
  ],
  "sightings": [
    "-18.93, 48.41"
  ]
}
