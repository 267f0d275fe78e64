// The facts that an assessment rests on, and uncertain estimates of them.

// A figure in its fact's smallest unit: individuals, hundredths of a percent, km², squares or
// areas.
pub type Amount = Int where it >= 0

// A location is an area that one threat could wipe out.
pub table Fact | title: Str         | unit: Str            | most: Amount    | is_worse_when_high: Bool {
  population   | "Population"       | "mature individuals" | Int.max_value() | false
  decline      | "Decline"          | "% of population"    | 100_00          | true
  range        | "Enclosing range"  | "km²"                | Int.max_value() | false
  squares      | "Occupied squares" | "of 2 × 2 km"        | Int.max_value() | false
  locations    | "Locations"        | "areas"              | Int.max_value() | false
}

// Returns whether `amount` is at least as safe for the species as `other`.
pub fn Fact.is_no_worse(self, amount: Amount, other: Amount) -> Bool {
  if @is_worse_when_high { amount <= other } else { amount >= other }
}

// An exact figure for every fact: one way that things might really be.
pub data Figures {
  population: Amount,
  decline: Amount,
  range: Amount,
  squares: Amount,
  locations: Amount,
}

pub fn Figures.of(amount: fn(Fact) -> Amount) -> Figures {
  Figures {
    population: amount(:population),
    decline: amount(:decline),
    range: amount(:range),
    squares: amount(:squares),
    locations: amount(:locations),
  }
}

pub fn Figures.get(self, fact: Fact) -> Amount {
  match fact {
    :population => @population
    :decline => @decline
    :range => @range
    :squares => @squares
    :locations => @locations
  }
}

pub fn Figures.with_amount(self, fact: Fact, amount: Amount) -> Figures {
  claim result == match fact {
    :population => Figures { ..self, population: amount }
    :decline => Figures { ..self, decline: amount }
    :range => Figures { ..self, range: amount }
    :squares => Figures { ..self, squares: amount }
    :locations => Figures { ..self, locations: amount }
  }

  Figures.of(other => if other == fact { amount } else { @get(other) })
}

pub spec fn Figures.is_no_worse(self, other: Figures) -> Bool {
  @population >= other.population
    and @decline <= other.decline
    and @range >= other.range
    and @squares >= other.squares
    and @locations >= other.locations
}

// Why something that was typed or read can't be used, in words for the assessor.
pub data Refusal { message: Text }

type Percent = Decimal(2)

pub fn Fact.format(self, amount: Amount) -> Text {
  if self is :decline {
    Percent.units(amount).text().without_trailing_zeros()
  } else {
    amount.with_commas()
  }
}

pub fn Fact.with_unit(self, amount: Amount) -> Text {
  match self {
    :population | :squares | :locations => @format(amount)
    :decline => "{@format(amount)}%"
    :range => "{@format(amount)} km²"
  }
}

pub fn Fact.parse(self, typed: Str) -> Amount {
  claim if succeeds { result <= @most }

  if self is :decline {
    parse_percent(typed) else fail Refusal {
      message: "A decline is 0 to 100, with at most two decimals. Enter 0 if there is none.",
    }
  } else {
    parse_whole_number(typed)
      else fail Refusal { message: "{@title} needs a whole number, such as 2500 or 2,500." }
  }
}

fn parse_percent(typed: Str) -> Amount? {
  percent = try Percent.read(typed.trim_suffix("%").trim())
  if 0 <= percent <= 100 { percent.units } else { none }
}

// Commas have to separate thousands, so that a decimal comma, as in 2,5, isn't read as 25.
fn parse_whole_number(typed: Str) -> Amount? {
  amount = try Amount.of(try typed.replace(",", "").to_int())
  if typed.has(',') and typed != amount.with_commas() { none } else { amount }
}

pub type Part = low | best | high

// Each part is none if it was left blank, which means that it's unknown.
pub data Estimate { low: Amount? = none, best: Amount? = none, high: Amount? = none }
  where is_in_order(low, best) and is_in_order(best, high) and is_in_order(low, high)

fn is_in_order(lower: Amount?, upper: Amount?) -> Bool {
  if lower is some(a) and upper is some(b) { a <= b } else { true }
}

pub fn Estimate.of_parts(low: Amount?, best: Amount?, high: Amount?) -> Estimate {
  claim if succeeds {
    result.low == low and result.best == best and result.high == high
  }

  // Only figures that are out of order are refused.
  claim fails
    == ((low is some(a) and best is some(b) and a > b)
      or (best is some(c) and high is some(d) and c > d)
      or (low is some(e) and high is some(f) and e > f))

  if not (is_in_order(low, best) and is_in_order(best, high) and is_in_order(low, high)) {
    fail Refusal { message: "Low, best and high must be in that order. Change the others first." }
  }

  Estimate { low, best, high }
}

// To narrow is to raise a low figure, lower a high one, or fill in a blank.
pub spec fn Estimate.narrows(self, before: Estimate) -> Bool {
  (if before.low is some(low) { @low is some(new) and new >= low } else { true })
    and (if before.high is some(high) { @high is some(new) and new <= high } else { true })
}

pub fn Estimate.fits(self, fact: Fact) -> Bool {
  is_in_order(@low, fact.most) and is_in_order(@best, fact.most) and is_in_order(@high, fact.most)
}

pub fn Estimate.get(self, part: Part) -> Amount? {
  match part {
    :low => @low
    :best => @best
    :high => @high
  }
}

pub fn Estimate.blanks(self) -> List<Part> { Part.all.filter(part => @get(part) is none) }

pub fn Estimate.with_part(self, part: Part, amount: Amount?) -> Estimate {
  claim if succeeds { result.replaces(self, part, amount) }
  claim if amount is none { succeeds }

  match part {
    :low => Estimate.of_parts(amount, @best, @high)
    :best => Estimate.of_parts(@low, amount, @high)
    :high => Estimate.of_parts(@low, @best, amount)
  }
}

// This is `before` with one part changed, and the others as they were.
pub spec fn Estimate.replaces(self, before: Estimate, part: Part, amount: Amount?) -> Bool {
  @low == (if part is :low { amount } else { before.low })
    and @best == (if part is :best { amount } else { before.best })
    and @high == (if part is :high { amount } else { before.high })
}

pub fn Fact.format_part(self, amount: Amount?) -> Text {
  if amount is some(known) { @format(known) } else { "" }
}

pub fn Fact.format_or_unknown(self, amount: Amount?) -> Text {
  if amount is some(known) { @format(known) } else { "unknown" }
}

// Reads one part of an estimate, which is none if it's blank.
pub fn Fact.parse_part(self, typed: Str) -> Amount? {
  claim if typed.is_blank() { succeeds and result is none }
  claim if succeeds and not typed.is_blank() { result == @parse(typed.trim()) }

  if typed.is_blank() { none } else { @parse(typed.trim()) }
}
