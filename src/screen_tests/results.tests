// The Result panel and the Report page.
import /src/app { App, Page }
import /src/helpers { down, go_to, left, pasted, three_places, typing, up, words_on }
import /src/report { Report }
import ./session { after_typing, notice_on, screen }

test "the result follows the figures" {
  expect screen([]).contains("Data Deficient") and screen([]).contains("Population (unknown)")

  text = screen([down, "200\r900\r1200\r"])
  expect text.contains("Vulnerable (VU) under D")
  expect text.contains("NT to CR     lc  ══NT═══[VU]═══EN════CR══")
}

test "the scale marks nothing beyond either end of the span" {
  expect screen([down, "300\r900\r1200\r", go_to(2, 1), "0\r="])
    .contains("NT to VU     lc  ══NT═══[VU]═  en    cr")
}

test "marking the survey complete narrows the span" {
  keys: List<Text> = ["sa1, 2\rf", down, down, "5\r", typing(5, [1; 3])]
  expect screen(keys).contains("Critically Endangered (CR) under B1, B2")
  expect after_typing(keys).0.findings.span.text() == "LC to CR"
  expect after_typing(keys + [go_to(6, 0), " "]).0.findings.span.text() == "CR"
}

test "one sighting of a common species isn't Critically Endangered until it has one location" {
  keys: List<Text> = [typing(1, [1_000_000; 3]), typing(2, [1; 3]), "sa-18.93, 48.41\r"]
  unknown = words_on(screen(keys))
  expect unknown.contains("Data Deficient (DD) Plausible span LC to CR ")
  expect unknown.contains("Matters most Locations (unknown) could give LC to CR by itself")

  many = words_on(screen(keys + [typing(5, [20, 40, 60])]))
  expect many.contains("Least Concern (LC) Plausible span LC ═[LC]═ nt")
  expect many.contains("No unknown could change the category")

  expect words_on(screen(keys + [typing(5, [1; 3])]))
    .contains("Critically Endangered (CR) under B1, B2 Plausible span LC to CR ")
}

const frog = "Frog\r20000\r30000\r50000\r5\r8\r9\r3000\r4500\r8000\r600\r800\r900\r4\r5\r8\r"
const b1_endangered = "B1 EN range < 5,000 and locations <= 5 and decline > 0"

test "Enter carries on through all five facts, and the result follows the estimated range" {
  (app, text) = after_typing([frog], App.blank())
  expect app.row is :locations and app.part is :high
  expect words_on(text).contains("Endangered (EN) under B1 Plausible span VU to EN ")
  expect Report.of(app.findings).criteria_met.first()
    == "{b1_endangered} (decline 8%; range 4,500 km², estimated; locations 5)"
  expect Report.of(app.findings).unknowns == [
    "Enclosing range (3,000 km² to 8,000 km²) could give VU to EN by itself",
    "Locations (4 to 8) could give VU to EN by itself",
  ]

  expect after_typing(["5\r", go_to(3, 2), "4,900\r"], app).0.findings.span.text() == "EN"
}

test "the sightings stand in for my blank range figures, unless my low one rules that out" {
  (typed, _) = after_typing([frog], App.blank())
  (seen, _) = after_typing(["s", pasted(three_places.join("\r"))], typed)
  expect Report.of(seen.findings) == Report.of(typed.findings)

  (no_best, text) = after_typing([go_to(3, 1), "d"], seen)
  expect notice_on(text) == "Blanked the range's best figure, 4,500"
  expect words_on(text).contains("Range used 3,000 unknown 8,000 ")
  expect text.contains("Vulnerable (VU) under B1 ")

  (no_low, shown) = after_typing([left, "d"], no_best)
  expect words_on(shown).contains("Range used 181 181 8,000 ")
  expect shown.contains("Endangered (EN) under B1 ")
  expect Report.of(no_low.findings).criteria_met.first()
    == "{b1_endangered} (decline 8%; range 181 km²; locations 5)"
}

test "the report lists the unknowns and the criteria met" {
  text = screen([down, "200\r900\r1200\rr"])
  expect text.contains("• Population (200 to 1,200) could give NT to EN by itself")
  expect text.contains("• D VU population < 1,000 (population 900)")
}

test "the report page has every line of the saved report" {
  (app, text) = after_typing([down, "200\r900\r1200\rr"])
  written = Report.of(app.findings)
  expect written.unknowns.size == 5 and written.criteria_met.size == 2
  expect words_on(text).contains("• {written.unknowns.join(" • ")} Criteria met")
  expect words_on(text).contains("Criteria met • {written.criteria_met.join(" • ")}")
}

test "a long report scrolls to its last line and back" {
  figures: List<Text> = [typing(1, [10; 3]), typing(2, [90; 3]), typing(5, [1; 3])]
  keys = figures + ["sa1, 2\r", go_to(6, 0), " r"]
  last_line = "D NT population < 1,500 (population 10)"
  top = screen(keys)
  expect top.lines()[2].contains(report.unknowns_title) and not top.contains(last_line)

  bottom = screen(keys + [down.repeat(40)])
  result = bottom.lines().find_where(line => line.contains("╭ Result")) else panic("it's gone")
  expect bottom.lines()[result - 1].contains(last_line)
  expect not bottom.contains(report.unknowns_title)
  expect screen(keys + [down.repeat(40), up.repeat(40)]) == top
}

test "w is listed on the Report page, and asks for the report only there" {
  page = each(Page.all)
  (app, text) = after_typing(["1\r{page.key}"])
  expect text.contains("w write as text") == (page is :report) and text.contains("q quit")
  expect after_typing(["w"], app).0.wants_text_report == (page is :report)
}
