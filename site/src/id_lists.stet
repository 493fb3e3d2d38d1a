// Lists of ids.

// What's left keeps its order.
pub fn without(ids: [Text], left_out: [Text]) -> List<Text> {
  ids.filter(id => not left_out.has(id))
}
