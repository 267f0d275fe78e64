import ./grid
import ./helpers { exactly, three_sightings }
import ./sighting

fn text_of(entered: Assessment) -> Text { write(entered, Findings.of(entered)) }

test "the report has the result, my figures, the survey, the unknowns and the citations" {
  frog = Assessment {
    species: "Frog",
    population: Estimate { low: 20_000, best: 30_000, high: 50_000 },
    decline: Estimate { low: 5_00, best: 8_00, high: 9_00 },
    range: Estimate { low: 100, best: 4500, high: 8000 },
    squares: Estimate { low: 600, best: 800, high: 900 },
    locations: Estimate { low: 4, best: 5, high: 8 },
    sightings: three_sightings(),
  }

  expect text_of(frog) == """
    Species: Frog
    Best category: Endangered (EN) under B1
    Plausible span: VU to EN

    Assessor's figures
    Population: low 20,000; best 30,000; high 50,000 (mature individuals)
    Decline: low 5; best 8; high 9 (% of population)
    Enclosing range: low 100; best 4,500; high 8,000 (km²)
    Occupied squares: low 600; best 800; high 900 (of 2 × 2 km)
    Locations: low 4; best 5; high 8 (areas)

    Sightings and the figures used
    Survey: not complete
    Sightings: 3
    Range seen: 181 km²
    Squares seen: 3
    Range used: low 181; best 4,500; high 8,000 (km²)
    Squares used: low 600; best 800; high 900 (of 2 × 2 km)

    Unknowns that could change the category, most important first
    Enclosing range (181 km² to 8,000 km²) could give VU to EN by itself
    Locations (4 to 8) could give VU to EN by itself

    Criteria met
    B1 EN range < 5,000 and locations <= 5 and decline > 0 (decline 8%; range 4,500 km², estimated; locations 5)
    B1 VU range < 20,000 and locations <= 10 and decline > 0 (decline 8%; range 4,500 km², estimated; locations 5)
    B1 NT range < 30,000 and locations <= 15 and decline > 0 (decline 8%; range 4,500 km², estimated; locations 5)

    """
}

test "a blank is written as unknown, and an empty list as None" {
  expect text_of(Assessment { criteria: [] }) == """
    Species: unknown
    Best category: Least Concern (LC)
    Plausible span: LC

    Assessor's figures
    Population: low unknown; best unknown; high unknown (mature individuals)
    Decline: low unknown; best unknown; high unknown (% of population)
    Enclosing range: low unknown; best unknown; high unknown (km²)
    Occupied squares: low unknown; best unknown; high unknown (of 2 × 2 km)
    Locations: low unknown; best unknown; high unknown (areas)

    Sightings and the figures used
    Survey: not complete
    Sightings: 0
    Range seen: unknown
    Squares seen: unknown
    Range used: low unknown; best unknown; high unknown (km²)
    Squares used: low unknown; best unknown; high unknown (of 2 × 2 km)

    Unknowns that could change the category, most important first
    None

    Criteria met
    None

    """
}

test "a complete survey's figures are used, and mine stay as I typed them" {
  text = text_of(Assessment {
    squares: Estimate { low: 0, high: 7 },
    sightings: sighting.parse_lines("1, 2\n1, 2"),
    is_survey_complete: true,
  })

  expect text.contains("Occupied squares: low 0; best unknown; high 7 ")
  expect text.contains("Survey: complete\nSightings: 2\nRange seen: 4 km²\nSquares seen: 1\n")
  expect text.contains("Squares used: low 1; best 1; high 1 ")
}

test "a long name and the largest figure are whole" {
  species = "Mantella ñ 蛙 ".repeat(50)
  text = text_of(Assessment { species, population: exactly(Int.max_value()) })
  expect text.starts_with("Species: {species}\n")
  expect text.contains("; high 9,223,372,036,854,775,807 (mature individuals)\n")
}

test "a name can't add a line, or send a terminal a command" {
  control = each("\n", "\r", "\t", "\x1b", "\u{85}", "\u{2028}")
  expect text_of(Assessment { species: "Frog{control}Best category: LC" })
    .starts_with("Species: Frog Best category: LC\nBest category: Data Deficient (DD)\n")
}

type Latitude = Int where -89 <= it <= 89
type Longitude = Int where -179 <= it <= 179

test "no sighting's coordinates or square are in it" (
  places: List<(Latitude, Longitude)>,
  is_survey_complete: Bool,
) {
  pasted = places.map(((north, east)) => "{north}.93, {east}.41").join("\n")
  sightings = sighting.parse_lines(pasted)
  text = text_of(Assessment { locations: exactly(1), sightings, is_survey_complete })
  expect not text.contains(".93") and not text.contains(".41")
  for seen in sightings {
    square = grid.square_of(seen)
    expect not text.contains("{square.row}/{square.column}")
  }
}
