// How many steps there are from the top of any tree to its furthest leaf.
pub fn levels_below<T>(top: T, children_of: fn(T) -> [T]) -> Int {
  children_of(top).map(child => levels_below(child, children_of) + 1).max() else 0
}
