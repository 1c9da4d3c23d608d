// What a blend is. Buyers see this in place of the name that staff typed, which could name a farm.
pub table Product | label: Str {
  beans           | "Bean blend"
  nibs            | "Roasted nibs"
  mass            | "Cocoa mass"
  dark            | "Dark couverture"
  milk            | "Milk couverture"
  drinking        | "Drinking chocolate"
}
