// Small helpers for lists that are worked on by index.

// Returns 0, 1 and so on, up to but not including `count`.
pub fn indexes(count: Size) -> List<Size> { List.filled_by(count, index => index) }
