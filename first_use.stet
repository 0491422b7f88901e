// Finds the names and ids that a file uses twice.

must only panic explicitly

// Records that a line uses a key, and returns the first line that did if this one wasn't it.
pub fn earlier_use<K: Key + Copy + Owned>(edit uses: Map<K, Int>, key: K, line: Int) -> Int? {
  first = uses.get_or_insert(key, line)
  if first == line { none } else { first }
}
