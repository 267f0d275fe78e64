// Threat criteria, and the category that they give to exact figures.
//
// A criterion is one line, such as "C1 EN population < 2500 and decline >= 20".
import ./facts { Amount, Fact, Figures, Refusal }

// From the mildest to the most severe.
pub table Category      | code: Str | title: Str {
  least_concern         | "LC"      | "Least Concern"
  near_threatened       | "NT"      | "Near Threatened"
  vulnerable            | "VU"      | "Vulnerable"
  endangered            | "EN"      | "Endangered"
  critically_endangered | "CR"      | "Critically Endangered"
}

pub fn Category.severity(self) -> Int {
  // "Most severe" means this in every other claim, so a reordered table mustn't change it.
  claim result == match self {
    :least_concern => 0
    :near_threatened => 1
    :vulnerable => 2
    :endangered => 3
    :critically_endangered => 4
  }

  Int(self)
}

// A condition holds on the dangerous side of its threshold, which the fact decides. So a worse
// figure never gives a milder category, and the span and the unknowns both rely on that.
pub data Condition { fact: Fact, threshold: Amount, includes_threshold: Bool }

pub data Criterion { code: Text, category: Category, conditions: List<Condition> }

pub fn Condition.holds(self, figures: Figures) -> Bool {
  // The other claims all go through this function, so it's pinned down by itself.
  claim result == match (@fact, @includes_threshold) {
    (:population, false) => figures.population < @threshold
    (:population, true) => figures.population <= @threshold
    (:decline, false) => figures.decline > @threshold
    (:decline, true) => figures.decline >= @threshold
    (:range, false) => figures.range < @threshold
    (:range, true) => figures.range <= @threshold
    (:squares, false) => figures.squares < @threshold
    (:squares, true) => figures.squares <= @threshold
    (:locations, false) => figures.locations < @threshold
    (:locations, true) => figures.locations <= @threshold
  }

  amount = figures.get(@fact)
  if amount == @threshold { @includes_threshold } else { @fact.is_no_worse(@threshold, amount) }
}

pub fn Criterion.is_met(self, figures: Figures) -> Bool {
  claim result == every condition in @conditions { condition.holds(figures) }

  @conditions.all(condition => condition.holds(figures))
}

// The most severe category that any criterion supports wins.
pub fn category_for(criteria: [Criterion], figures: Figures) -> Category {
  claim every criterion in criteria {
    if criterion.is_met(figures) { criterion.category.severity() <= result.severity() }
  }

  claim result is :least_concern
    or any criterion in criteria { criterion.is_met(figures) and criterion.category == result }

  var category = Category.least_concern
  for criterion in criteria {
    if criterion.category.severity() > category.severity() and criterion.is_met(figures) {
      category = criterion.category
    }
  }

  category
}

table comparison(is_worse_when_high: Bool, includes_threshold: Bool) -> Str {
  true  | true  => ">="
  true  | false => ">"
  false | true  => "<="
  false | false => "<"
}

pub fn Condition.text(self) -> Text {
  sign = comparison(@fact.is_worse_when_high, @includes_threshold)
  "{@fact.name} {sign} {@fact.format(@threshold)}"
}

pub fn Criterion.conditions_text(self) -> Text {
  @conditions.map(condition => condition.text()).join(" and ")
}

pub fn Criterion.text(self) -> Text { "{@code} {@category.code} {@conditions_text()}" }

pub fn Criterion.parse(line: Str) -> Criterion {
  words = line.words().list()
  if words.size < 3 {
    fail Refusal {
      message: "Write a code, a category and a condition, as in D EN population < 250.",
    }
  }

  // Least Concern is what's left when no criterion is met, so no criterion gives it.
  category_code = words[1].upper_ascii()
  category = Category.all.first_where(
    one => one.code == category_code and one is not :least_concern
  ) else fail Refusal { message: "The second word is the category: NT, VU, EN or CR." }

  var conditions = List<Condition>()
  rest = words[2..].join(" ").lower_ascii()
  for text in rest.split_text(" and ") { conditions.push(Condition.parse(text)) }
  Criterion { code: words[0], category, conditions }
}

fn Condition.parse(text: Str) -> Condition {
  at = text.find_in(ascii_set("<>"))
    else fail Refusal { message: "Each condition needs <, <=, > or >=, as in population < 250." }
  fact = Fact.from_name(text[..at].trim()) else fail Refusal {
    message: "A condition is about population, decline, range, squares or locations.",
  }

  includes_threshold = text.get(at + 1) == '='
  sign = comparison(fact.is_worse_when_high, includes_threshold)
  number = text[at..].strip_prefix(sign) else {
    side = if fact.is_worse_when_high { "high" } else { "low" }
    fail Refusal { message: "The threat is a {side} figure, so write {fact.name} {sign}." }
  }

  Condition { fact, threshold: fact.parse(number.trim()), includes_threshold }
}

// A simplified set, after the IUCN Red List's. One square is 4 km².
const standard_lines = """
  A2 CR decline >= 80
  A2 EN decline >= 50
  A2 VU decline >= 30
  A2 NT decline >= 20
  B1 CR range < 100 and locations <= 1 and decline > 0
  B1 EN range < 5000 and locations <= 5 and decline > 0
  B1 VU range < 20000 and locations <= 10 and decline > 0
  B1 NT range < 30000 and locations <= 15 and decline > 0
  B2 CR squares < 3 and locations <= 1 and decline > 0
  B2 EN squares < 125 and locations <= 5 and decline > 0
  B2 VU squares < 500 and locations <= 10 and decline > 0
  B2 NT squares < 750 and locations <= 15 and decline > 0
  C1 CR population < 250 and decline >= 25
  C1 EN population < 2500 and decline >= 20
  C1 VU population < 10000 and decline >= 10
  C1 NT population < 15000 and decline >= 10
  D CR population < 50
  D EN population < 250
  D VU population < 1000
  D NT population < 1500
  """

pub fn standard() -> List<Criterion> {
  standard_lines.lines().map(line => Criterion.parse(line) catch e { panic("{line}: {e.message}") })
}
