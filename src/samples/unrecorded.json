{
  "species": "Frog",
  "report": {
    "best_category": "Vulnerable (VU) under D",
    "plausible_span": "NT to CR",
    "criteria_met": [
      "D VU population < 1,000 (population 900)",
      "D NT population < 1,500 (population 900)"
    ],
    "unknowns": [
      "Decline (unknown) could give VU to CR by itself",
      "Population (200 to 1,200) could give NT to EN by itself",
      "Enclosing range (unknown) could give NT to CR together with other unknowns",
      "Occupied squares (unknown) could give NT to CR together with other unknowns",
      "Locations (unknown) could give NT to CR together with other unknowns"
    ]
  },
  "population": {
    "low": "200",
    "best": "900",
    "high": "1,200"
  },
  "decline_percent": {
    "low": "",
    "best": "",
    "high": ""
  },
  "range_km2": {
    "low": "",
    "best": "",
    "high": ""
  },
  "squares": {
    "low": "",
    "best": "",
    "high": ""
  },
  "locations": {
    "low": "",
    "best": "",
    "high": ""
  },
  "is_survey_complete": false,
  "criteria": [
    "A2 CR decline >= 80",
    "A2 EN decline >= 50",
    "A2 VU decline >= 30",
    "A2 NT decline >= 20",
    "B1 CR range < 100 and locations <= 1 and decline > 0",
    "B1 EN range < 5,000 and locations <= 5 and decline > 0",
    "B1 VU range < 20,000 and locations <= 10 and decline > 0",
    "B1 NT range < 30,000 and locations <= 15 and decline > 0",
    "B2 CR squares < 3 and locations <= 1 and decline > 0",
    "B2 EN squares < 125 and locations <= 5 and decline > 0",
    "B2 VU squares < 500 and locations <= 10 and decline > 0",
    "B2 NT squares < 750 and locations <= 15 and decline > 0",
    "C1 CR population < 250 and decline >= 25",
    "C1 EN population < 2,500 and decline >= 20",
    "C1 VU population < 10,000 and decline >= 10",
    "C1 NT population < 15,000 and decline >= 10",
    "D CR population < 50",
    "D EN population < 250",
    "D VU population < 1,000",
    "D NT population < 1,500"
  ],
  "sightings": []
}
