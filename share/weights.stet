// Weights are entered, saved and sent in whole grams. Kilograms are only ever shown.

pub const max_grams = 1_000_000_000

// What a lot, a blend or an ingredient weighs.
pub type Grams = Int
  where 1 <= it <= max_grams, "Enter a whole number of grams, from 1 to a billion."

// A part of such a weight, which may be none of it.
pub type Part = Int where 0 <= it <= max_grams

// Digits are grouped in the Swiss way, since many farmers would read a comma as a decimal point.
fn grouped(number: Int) -> Text { number.with_commas().replace(",", "’") }

pub fn in_grams(grams: Int) -> Text { "{grouped(grams)} g" }

expect in_grams(1_250_000) == "1’250’000 g"
expect in_grams(0) == "0 g"

// For a statement, whose weights have already been rounded to kilograms.
pub fn in_whole_kilos(kilos: Int) -> Text { "{grouped(kilos)} kg" }

// For the hint under a field of grams, so it rounds nothing.
pub fn grams_as_exact_kilos(grams: Grams) -> Text {
  (whole, rest) = (grams / 1000, grams % 1000)
  if rest == 0 { in_whole_kilos(whole) } else { "{grouped(whole)}.{rest.zero_pad(3)} kg" }
}

expect grams_as_exact_kilos(1_250_000) == "1’250 kg"
expect grams_as_exact_kilos(62_050) == "62.050 kg"

// Rounds to a tenth of a percent, but never shows some of a whole as none of it, or as all.
pub fn percent(part: Int, whole: Int) -> Text {
  require 0 <= part <= whole and whole > 0

  tenths = (part * 2000 + whole) / (2 * whole)
  if tenths == 0 and part > 0 { return "<0.1%" }
  if tenths == 1000 and part < whole { return ">99.9%" }
  if tenths % 10 == 0 { "{tenths / 10}%" } else { "{tenths / 10}.{tenths % 10}%" }
}

expect [0, 1, 2, 3].map(part => percent(part, 3)) == ["0%", "33.3%", "66.7%", "100%"]
expect percent(1, 10_000) == "<0.1%" and percent(9_999, 10_000) == ">99.9%"
