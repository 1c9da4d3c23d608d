// What a blend is. Buyers see this in place of the name that staff typed, which could name a farm.
pub table Product | label: Str {
  beans           | "Bean blend"
  nibs            | "Roasted nibs"
  mass            | "Cocoa mass"
  dark            | "Dark couverture"
  milk            | "Milk couverture"
  drinking        | "Drinking chocolate"
}

// A blend's number, as it's written on a delivery note.
pub fn blend_code(number: Int) -> Text { "B-{number.zero_pad(4)}" }

pub fn delivery_code(number: Int) -> Text { "D-{number.zero_pad(4)}" }

expect blend_code(12) == "B-0012" and delivery_code(12_345) == "D-12345"
