// Picks out the parts of a label or a column that tests compare.
import ladder { Column, Label }

pub fn texts(column: Column) -> List<Text> { column.labels.map(label => label.text) }

pub fn range(label: Label) -> (Int, Int) { (label.first, label.last) }

pub fn ranges(column: Column) -> List<(Int, Int)> { column.labels.map(range) }
