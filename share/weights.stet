// Weights are whole grams throughout.

pub const max_grams = 1_000_000_000

// What a lot, a blend or an ingredient weighs.
pub type Grams = Int
  where 1 <= it <= max_grams, "Enter a whole number of grams, from 1 to a billion."

// A part of such a weight, which may be none of it.
pub type Part = Int where 0 <= it <= max_grams

// Digits are grouped in the Swiss way, since many farmers would read a comma as a decimal point.
pub fn in_grams(grams: Int) -> Text { "{grams.with_commas().replace(",", "’")} g" }

expect in_grams(1_250_000) == "1’250’000 g"
expect in_grams(0) == "0 g"

pub fn in_kilos(grams: Grams) -> Text {
  whole = (grams / 1000).with_commas().replace(",", "’")
  if grams % 1000 == 0 { "{whole} kg" } else { "{whole}.{(grams % 1000).zero_pad(3)} kg" }
}

expect in_kilos(1_250_000) == "1’250 kg"
expect in_kilos(62_050) == "62.050 kg"
