// How many edges the last search scanned, which is a measure of the time that it took.
pub fn arcs_scanned(search: Search) -> Size {
  search.forward.arcs_scanned + search.backward.arcs_scanned
}
