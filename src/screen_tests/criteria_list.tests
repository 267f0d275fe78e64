// The Criteria page.
import /src/assessment { Assessment }
import /src/helpers { clear_line, down, words_on }
import ./session { entered, screen }

test "editing the criteria changes the result" {
  keys: List<Text> = [down, "3000\r3000\r=c"]
  expect screen(keys).contains("Data Deficient")

  added = keys + ["aX VU population < 5000\r"]
  expect screen(added).contains("Vulnerable (VU) under X")
    and screen(added).contains("certainly met")
  expect screen(added + ["\r{clear_line}Y EN population <= 3000\r"])
    .contains("Endangered (EN) under Y")
  expect entered(added + ["d"]) == entered(keys)
}

test "a criterion that's refused changes nothing" {
  keys: List<Text> = ["c\r and beauty < 3\r"]
  expect entered(keys) == Assessment {} and screen(keys).contains("A condition is about")
}

test "every criterion can be deleted" {
  expect screen(["c", "d".repeat(25), "\r"]).contains("There are no criteria")
}

test "each criterion's status is shown beside it" {
  lines = [31, 30, 20, 10].map(limit => "aX{limit} EN population < {limit}\r")
  shown = words_on(screen([down, "10\r20\r30\rc", "d".repeat(20)] + lines))
  expect shown.contains("< 31 certainly met X30 EN population < 30 met X20")
  expect shown.contains("< 20 could be met X10 EN population < 10 ruled out")
}

test "the longest standard criterion is shown whole" {
  expect words_on(screen(["c"]))
    .contains("range < 30,000 and locations <= 15 and decline > 0 could be met")
}
