// Stacks the marks in a lane of the calendar, so that none covers a bar or another mark.
import ../rules/clock { Span }

spec fn are_clear(bars: [Span], marks: [Span], rows: [Int]) -> Bool {
  rows.size == marks.size and every i, row in rows {
    row >= 0
      and (row > 0 or not bars.any(bar => bar.overlaps(marks[i])))
      and every earlier in 0..i {
        rows[earlier] != row or not marks[earlier].overlaps(marks[i])
      }
  }
}

// The first row that has room for each mark in turn. The bars are all in row 0.
pub fn rows_for(bars: [Span], marks: [Span]) -> List<Int> {
  claim are_clear(bars, marks, result)

  var rows = List<Int>()
  for at, mark in marks {
    var taken = Set<Int>()
    for earlier in 0..at {
      invariant every i in 0..earlier { not marks[i].overlaps(mark) or taken.has(rows[i]) }

      if marks[earlier].overlaps(mark) { taken.add(rows[earlier]) }
    }

    var row = if bars.any(bar => bar.overlaps(mark)) { 1 } else { 0 }
    while taken.has(row) { row += 1 }
    rows.push(row)
  }

  rows
}

test "a mark only moves down as far as it has to" {
  marks = [(5, 15), (10, 20), (12, 22), (20, 30)].map(((from, until)) => Span { from, until })
  expect rows_for([Span { from: 0, until: 10 }], marks) == [1, 0, 2, 0]
}
