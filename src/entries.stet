// One element's quantities, as an inspector enters them, and the check that they must pass.
import json { Json }
import ./elements { Element }

pub type Amount = Decimal(2)

// This keeps the arithmetic exact. The largest spans that exist are ten thousand times smaller.
pub const max_quantity: Amount = 1_000_000_000

pub type Quantity = Amount where 0 <= it <= max_quantity

// A total and its four states, with no check, as they're typed or printed. The states are
// quantities, except on their way to `percentages.check`.
pub data Figures { total: Amount, good: Amount, fair: Amount, poor: Amount, severe: Amount }

pub fn Figures.states(self) -> [Amount; 4] { [@good, @fair, @poor, @severe] }

// Returns the five numbers in the order in which they're typed and printed.
pub fn Figures.in_order(self) -> [Amount; 5] { [@total, @good, @fair, @poor, @severe] }

pub type Entry {
  pub readonly element: Element,
  pub readonly total: Quantity,
  pub readonly good: Quantity,
  pub readonly fair: Quantity,
  pub readonly poor: Quantity,
  pub readonly severe: Quantity,
}
  claim @good + @fair + @poor + @severe == @total
  claim @total > 0
  claim @element.unit() != :each or [@good, @fair, @poor, @severe].all(each => is_whole(each))

// Reading an entry from a file tests the claims above.
pub Entry is Json

pub type Slip =
  | negative
  | too_large
  | no_total
  | not_whole
  | wrong_sum(sum: Amount, total: Amount)
  | mixed
  | percentage_out_of_range
  | wrong_percentages(sum: Amount)

pub Slip is Shown {
  fn text(self) -> Text {
    match self {
      :negative => "a quantity can't be negative"
      :too_large => "a quantity can't be more than {short(max_quantity).with_commas()}"
      :no_total => "the total must be more than 0"
      :not_whole => "this element is counted, so its quantities must be whole numbers"
      :wrong_sum(sum, total) =>
        "the states sum to {short(sum)}, which is {gap(sum, total)} the total {short(total)}"
      :mixed => "give all four states as percentages, or none; only a 0 may go without its %"
      :percentage_out_of_range => "percentages are from 0 to 100"
      :wrong_percentages(sum) => "the percentages sum to {short(sum)}, which is {gap(sum, 100)} 100"
    }
  }
}

fn gap(sum: Amount, wanted: Amount) -> Text {
  side = if sum < wanted { "short of" } else { "over" }
  "{short((sum - wanted).abs())} {side}"
}

pub fn read_amount(word: Str) -> Amount? {
  // Decimals may have an exponent, but in what people type here a letter among digits is a slip.
  if word.bytes.any(byte => byte.is_letter()) { none } else { Amount.read(word) }
}

// Writes an amount as a person would type it.
pub fn short(amount: Amount) -> Text { amount.text().without_trailing_zeros() }

fn quantity(amount: Amount) -> Quantity {
  if amount < 0 { fail Slip.negative }
  Quantity.of(amount) else fail Slip.too_large
}

fn is_whole(amount: Amount) -> Bool { amount % 1 == 0 }

// Whether one state of this element can have this amount. `check` says what's wrong if it can't.
pub fn is_possible(element: Element, amount: Amount) -> Bool {
  0 <= amount <= max_quantity and (element.unit() != :each or is_whole(amount))
}

spec fn is_sound(element: Element, figures: Figures) -> Bool {
  states = [figures.good.units, figures.fair.units, figures.poor.units, figures.severe.units]
  0 < figures.total <= 1_000_000_000
    and states[0] + states[1] + states[2] + states[3] == figures.total.units
    and every hundredths in states {
      hundredths >= 0 and (element.group != :bearing or hundredths % 100 == 0)
    }
}

pub fn check(element: Element, figures: Figures) -> Entry {
  claim succeeds == is_sound(element, figures)
  claim if succeeds { result.element == element and result.figures() == figures }

  total = quantity(figures.total)
  good = quantity(figures.good)
  fair = quantity(figures.fair)
  poor = quantity(figures.poor)
  severe = quantity(figures.severe)

  if total == 0 { fail Slip.no_total }
  sum = good + fair + poor + severe
  if sum != total { fail Slip.wrong_sum(sum, total) }
  if element.unit() == :each and not [good, fair, poor, severe].all(each => is_whole(each)) {
    fail Slip.not_whole
  }

  Entry { element, total, good, fair, poor, severe }
}

pub fn Entry.figures(self) -> Figures {
  Figures { total: @total, good: @good, fair: @fair, poor: @poor, severe: @severe }
}
