import ./assessment { Assessment }
import ./facts { Estimate }

test "the headline cites each criterion that gives the best category, and no milder one" {
  entered = Assessment { population: Estimate { best: 200 }, decline: Estimate { best: 20_00 } }
  expect headline(Findings.of(entered)) == "Endangered (EN) under C1, D"
  expect headline(Findings.of(Assessment {})) == "Data Deficient (DD)"
  expect headline(Findings.of(Assessment { criteria: [] })) == "Least Concern (LC)"
}

test "an unknown says what's missing, and what it could do" {
  (decline, expected) = each(
    (Estimate {}, "Decline (unknown) could give LC to CR by itself"),
    (Estimate { best: 5_00 }, "Decline (no low or high figure) could give LC to CR by itself"),
    (Estimate { low: 30_00 }, "Decline (no high figure) could give VU to CR by itself"),
    (Estimate { high: 30_00 }, "Decline (no low figure) could give LC to VU by itself"),
    (Estimate { low: 29_50, high: 50_00 }, "Decline (29.5% to 50%) could give NT to EN by itself"),
  )

  found = Findings.of(Assessment { population: Estimate { low: 90_000 }, decline })
  unknown = found.unknowns.first_where(one => one.fact is :decline) else panic("it isn't listed")
  expect unknown_text(found, unknown) == expected
}
