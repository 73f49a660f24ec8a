// Ranges of the array.

// The indexes from `start` up to `end`, which is left out.
pub data Range { start: Size, end: Size } where start <= end

pub fn Range.size(self) -> Size { @end - @start }
