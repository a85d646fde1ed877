import ./filter { no_filter }

// Whether a sweep is answered without going down from the tree's root.
pub fn is_swept_in_window(tree: Tree, box: Hitbox, motion: Motion) -> Bool {
  Hitbox { low, high } = box
  var search = Search {
    low: [low.x, low.y, low.z],
    high: [high.x, high.y, high.z],
    travel: travel_between(low, low.moved(motion)),
  }

  search.bound_cells(search.travel)
  search.visit_window(Filtered { tree, filter: no_filter }, box)
}
