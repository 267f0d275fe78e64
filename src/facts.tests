test "a blank is unknown, and a zero is zero" {
  fact = each(Fact.all)
  expect fact.parse_part(each("", "  ")) is none
  expect fact.parse_part(" 0 ") == 0
}

test "a population is a whole number, with or without commas" {
  expect Fact.population.parse(each("2500", "2,500")) == 2500
  expect Fact.population.parse(
    each("2,5", "2.5", "-1", "many", ",", "99999999999999999999")
  ) fails Refusal { .. }
}

test "a decline is a percentage" {
  expect Fact.decline.parse(each("29.5", "29.50%", "29.5 %")) == 29_50
  expect Fact.decline.parse("100") == 100_00
  expect Fact.decline.parse(each("100.01", "-1", "29.999", "2,5", "%")) fails Refusal { .. }
}

test "a figure reads back as it's shown" (fact: Fact, amount: Amount) {
  if amount <= fact.most { expect fact.parse(fact.format(amount)) == amount }
}

test "the parts of an estimate stay in order, even around a blank" {
  estimate = Estimate { low: 10, high: 30 }
  expect estimate.with_part(:best, 30) == Estimate { low: 10, best: 30, high: 30 }
  expect estimate.with_part(:low, none) == Estimate { high: 30 }
  expect estimate.with_part(each(Part.low, Part.best), 31) fails Refusal { .. }
  expect estimate.with_part(each(Part.best, Part.high), 9) fails Refusal { .. }
}
