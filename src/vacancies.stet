// Reuses the places in a list whose items have to keep their indexes. The list's owner frees a
// place by pushing its index onto `vacant`.

// Puts an item in a place that was freed, or else in a new one, and returns its index.
pub fn store<T: Plain>(edit items: List<T>, edit vacant: List<Size>, item: T) -> Size {
  if vacant.pop() is some(index) {
    items[index] = item
    return index
  }

  items.push(item)
  items.size - 1
}
