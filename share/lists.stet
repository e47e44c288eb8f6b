// What the page and the server both do with lists.

// Returns the items that aren't among `others`, in their order.
pub fn without<T: Key + Copy + Owned>(items: [T], others: [T]) -> List<T> {
  left_out = Set.of(others)
  items.filter(item => not left_out.has(item))
}
