import ./filter { no_filter }

// Whether a sweep is answered without going down from the tree's root.
pub fn is_swept_in_window(tree: Tree, box: Hitbox, motion: Motion) -> Bool {
  var search = Search(box, travel_between(box.low, box.low.moved(motion)))
  search.visit_window(Filtered { tree, filter: no_filter }, box)
}
