// The items that the timed scripts rank.

pub fn numbers(from: Size, count: Size) -> List<Int> { List.filled_by(count, at => from + at) }
