// A position list, as a retake or a resume reads and revises it.
import ./catalog { Frame }
import ./drive { Fault }
import ./spans { Span, gaps, is_in_any }

// Where a fault ended the scan.
pub data Incomplete { from: Int, fault: Fault }

// The pictures so far are numbered from 1 to `highest`. Those that aren't rows are retired, so no
// number can go missing.
pub type Listing {
  pub readonly rows: List<Frame>,
  pub readonly highest: Int,
  pub readonly incomplete: Incomplete?,
}
  claim is_sound(@rows, @highest)

// Whether the positions strictly increase, and each row has a number of its own.
pub spec fn is_sound(rows: [Frame], highest: Int) -> Bool {
  highest >= 0 and (every row in rows { 1 <= row.number <= highest }) and every j in 0..rows.size {
    every i in 0..j {
      rows[i].position < rows[j].position and rows[i].number != rows[j].number
    }
  }
}

pub fn Listing.new(take rows: List<Frame>, highest: Int, incomplete: Incomplete?) -> Listing {
  proved require is_sound(rows, highest)

  Listing { rows, highest, incomplete }
}

// Returns each longest run of retired numbers, in ascending order.
pub fn Listing.retired(self) -> List<Span> {
  // A picture's number is in a run just if it isn't a row. No two runs overlap, or even touch.
  claim every n: Int {
    is_in_any(result, n) == (1 <= n <= @highest and every row in @rows { row.number != n })
  }

  claim every j in 0..result.size {
    every i in 0..j { result[i].end < result[j].start }
  }

  if @highest == 0 { return [] }
  numbers = @rows.map(row => Span { start: row.number, end: row.number + 1 })
  gaps(numbers, Span { start: 1, end: @highest + 1 })
}
