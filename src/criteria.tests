const safe = Figures {
  population: 1_000_000,
  decline: 0,
  range: 1_000_000,
  squares: 10_000,
  locations: 100,
}

fn standard_code(figures: Figures) -> Text { category_for(standard(), figures).code }

test "each standard threshold falls on the right side" {
  expect standard_code(safe) == "LC"
  for (population, code) in [
    (49, "CR"),
    (50, "EN"),
    (249, "EN"),
    (250, "VU"),
    (1000, "NT"),
    (1500, "LC"),
  ] {
    expect standard_code(Figures { ..safe, population }) == code
  }

  for (decline, code) in [
    (80_00, "CR"),
    (79_99, "EN"),
    (50_00, "EN"),
    (30_00, "VU"),
    (20_00, "NT"),
    (19_99, "LC"),
  ] {
    expect standard_code(Figures { ..safe, decline }) == code
  }
}

test "a criterion needs all of its conditions" {
  expect standard_code(Figures { ..safe, range: 99, locations: 1 }) == "LC"
  expect standard_code(Figures { ..safe, range: 99, decline: 1 }) == "LC"
  expect standard_code(Figures { ..safe, locations: 1, decline: 1 }) == "LC"
  expect standard_code(Figures { ..safe, range: 99, locations: 1, decline: 1 }) == "CR"
  expect standard_code(Figures { ..safe, squares: 3, locations: 1, decline: 1 }) == "EN"
  expect standard_code(Figures { ..safe, population: 2499, decline: 20_00 }) == "EN"
}

test "B1 and B2 each need few enough locations" {
  small =
    each(Figures { ..safe, range: 99, decline: 1 }, Figures { ..safe, squares: 2, decline: 1 })
  codes =
    [1, 2, 5, 6, 10, 11, 15, 16].map(locations => standard_code(Figures { ..small, locations }))
  expect codes == ["CR", "EN", "EN", "VU", "VU", "NT", "NT", "LC"]
}

test "the most severe category wins, in any order" {
  figures = Figures { ..safe, population: 200, decline: 20_00 }
  expect category_for(each(standard(), standard().reversed()), figures) == :endangered
  expect category_for([], figures) == :least_concern
}

test "spaces and capitals are free" {
  criterion = Criterion.parse("  X1  en Population<=2500 AND decline >12.5% ")
  expect criterion.text() == "X1 EN population <= 2,500 and decline > 12.5"
}

test "a criterion reads back as it's shown" (first: Condition, others: List<Condition>) {
  conditions = ([first] + others).filter(condition => condition.threshold <= condition.fact.most)
  criterion = Criterion { code: "X", category: :vulnerable, conditions }
  if not conditions.is_empty() { expect Criterion.parse(criterion.text()) == criterion }
}

test "a criterion that's refused says why" {
  (line, reason) = each(
    ("", "Write a code"),
    ("D LC population < 5", "the category"),
    ("D population < 5", "the category"),
    ("D EN population = 5", "needs <"),
    ("D EN beauty < 5", "is about"),
    ("D EN population > 5", "write population <"),
    ("D EN decline <= 5", "write decline >="),
    ("D EN population <", "whole number"),
    ("D EN population < 5 and", "whole number"),
    ("D EN decline > 101", "0 to 100"),
    ("X VU locations > 5", "write locations <"),
    ("X VU locations <= 2.5", "whole number"),
  )

  _ = Criterion.parse(line) catch refusal {
    expect refusal.message.contains(reason)
    return
  }

  expect false
}
