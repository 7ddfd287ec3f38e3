// Who pays for which part of each link.

// The members at positions `start..end` of a route share a part of the price of the link that
// reaches the first of them: the part between `from` and `to`.
pub data Charge { start: Size, end: Size, from: Int, to: Int }

pub fn Charge.cost(self) -> Int { @to - @from }

pub fn Charge.payer_count(self) -> Int { @end - @start }

pub fn Charge.covers(self, position: Int) -> Bool { @start <= position < @end }
