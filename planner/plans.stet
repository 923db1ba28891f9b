// What the tracking program gets back. Times are in seconds since 1970, and each index counts from
// 0 in the request's own list.

// Where a tray goes.
pub data Placement {
  tray_id: Int,
  tray_index: Size,
  // 0 is the bottom shelf.
  shelf: Size,
  // From the shelf's left edge to the left edge of the tray's space.
  offset_mm: Int,
}
