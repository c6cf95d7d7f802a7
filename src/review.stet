// Decides whether a signed section needs another look.
import ./figures { Row }
import ./numbers { Number }

pub type Measure = percent | kilograms

// How far a section may move before it's reopened.
pub data Threshold { amount: Number, measure: Measure }
  where amount.units >= 0 and (measure == :kilograms or amount.units <= 100 * numbers.one)

pub const default_threshold = Threshold {
  amount: Number { units: 5 * numbers.one },
  measure: :percent,
}

pub Threshold is Shown, FromText {
  misfit = "must be a share up to 100%, such as 2.5%, or a mass, such as 500kg"

  fn text(self) -> Text {
    match @measure {
      :percent => "{@amount}%"
      :kilograms => "{@amount}kg"
    }
  }

  fn read(text: Str) -> Threshold? {
    if text.strip_suffix("%") is some(digits) {
      amount = try Number.read(digits)
      if not (0 <= amount.units <= 100 * numbers.one) { return none }
      return Threshold { amount, measure: :percent }
    }

    amount = try Number.read(try text.strip_suffix("kg"))
    if amount.units < 0 { return none }
    Threshold { amount, measure: :kilograms }
  }
}

// What a percentage is taken of. Credits count by their size, so that a section that nets to zero
// still has a threshold.
pub fn gross(rows: [Row]) -> i128 {
  claim result == rows.sum(row => max(row.grams(), -row.grams()))

  var grams: i128 = 0
  for row in rows { grams += row.grams().abs() }
  grams
}

// Returns the smallest movement, in grams, that reopens a section of this gross size.
pub fn Threshold.limit(self, gross_grams: i128) -> i128 {
  // A section that hasn't moved never reaches its limit, even if the threshold is 0.
  claim result >= 1
  claim every movement: i128 { (movement >= result) == @is_reached(movement, gross_grams) }

  grams = match @measure {
    :percent => gross_grams.mul_div(@amount.units, 100 * numbers.one, :ceiling)
    :kilograms => @amount.units.div_round(numbers.one / 1000, :ceiling)
  }

  max(grams else panic("a share is no larger than the whole"), 1)
}

// The threshold's rule, with nothing rounded.
pub spec fn Threshold.is_reached(self, movement: Int, gross_grams: Int) -> Bool {
  movement >= 1 and match @measure {
    :percent => movement * 100 * numbers.one >= gross_grams * @amount.units
    :kilograms => movement * numbers.one >= @amount.units * 1000
  }
}

// A section is unclear while some of its evidence can't be read. That ends when the evidence is
// mended, whereas a reopened section waits for a new sign-off.
pub table State | needs_look: Bool {
  reopened      | true
  unclear       | true
  unsigned      | true
  reviewed      | false
}

pub data Facts {
  was_reopened: Bool,
  has_lost_file: Bool,
  has_doubts: Bool,
  movement: i128,
  limit: i128,
}

pub fn judge(facts: Facts) -> State {
  // Nothing stays off the list unless all of its evidence is there, and close to what was reviewed.
  claim result.needs_look
    == (facts.was_reopened
      or facts.has_lost_file
      or facts.has_doubts
      or facts.movement >= facts.limit)
  claim if facts.has_lost_file or facts.was_reopened { result == :reopened }

  // A row that can't be read looks like a removal, and that mustn't cost the auditor a sign-off.
  claim if not facts.has_lost_file and not facts.was_reopened {
    (result == :reopened) == (facts.movement >= facts.limit and not facts.has_doubts)
  }

  if facts.was_reopened or facts.has_lost_file { return :reopened }
  if facts.has_doubts { return :unclear }
  if facts.movement >= facts.limit { :reopened } else { :reviewed }
}
