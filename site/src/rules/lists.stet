// What the rules need of lists, beyond what Stet gives.

// Each position in a list of `count` items, to be sorted or filtered.
pub fn positions(count: Size) -> List<Size> { List.filled_by(count, position => position) }
