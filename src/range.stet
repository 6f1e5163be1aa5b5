// Some indexes in a row: of points, of a grid's columns, of a loop's starts or of pairs.

// The indexes `from..to`, of which there are none unless `from < to`.
pub data Range { from: Size, to: Size }

pub fn Range.only(index: Size) -> Range { Range { from: index, to: index + 1 } }

pub fn Range.is_empty(self) -> Bool { @from >= @to }
