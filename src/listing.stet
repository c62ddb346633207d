// A position list, as a retake reads and revises it.
import ./catalog { Frame }
import ./drive { Fault }
import ./spans { Span, gaps }

// Where a fault ended the scan.
pub data Incomplete { from: Int, fault: Fault }

// The pictures so far are numbered from 1 to `highest`. Those that aren't rows are retired, so no
// number can go missing.
pub type Listing {
  pub readonly rows: List<Frame>,
  pub readonly highest: Int,
  pub readonly incomplete: Incomplete?,
}

pub fn Listing.new(take rows: List<Frame>, highest: Int, incomplete: Incomplete?) -> Listing {
  Listing { rows, highest, incomplete }
}

// Returns each longest run of retired numbers, in ascending order.
pub fn Listing.retired(self) -> List<Span> {
  if @highest == 0 { return [] }
  numbers = @rows.map(row => Span { start: row.number, end: row.number + 1 })
  gaps(numbers, Span { start: 1, end: @highest + 1 })
}
