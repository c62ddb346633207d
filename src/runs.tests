// Helpers for tests that run a reel through the machine. They check what holds of every run.
import ./corrections
import ./films { reel_of }
import ./listing { Listing }
import ./lists { pictures_of, printed, printed_scan }
import ./progress { Progress }
import ./readback
import ./resume
import ./retake
import ./revision { Revision }
import ./rig { Machine }
import ./scan
import ./simulator { Picture, Simulator }

data Move { steps: Int, reached: Int }

// Each backward move takes back no more than the move before it overran.
fn expect_only_overruns_reversed(moves: [Move]) {
  var position = -640, overrun = 0
  for move in moves {
    expect -move.steps <= max(overrun, 0)
    overrun = move.reached - (position + move.steps)
    position = move.reached
  }
}

// Scans a reel. It also checks that the catalog agrees with what the machine did, and that only
// splices made the film reverse.
pub fn checked_scan(description: Str) -> scan.Outcome {
  var machine = Simulator.new(reel_of(description))
  outcome = with Machine = edit machine {
    scanned = scan.scan_reel()
    expect_only_overruns_reversed(Machine.wind.calls.map(call => Move {
      steps: call.args.steps,
      reached: call.result else panic("the simulator always answers"),
    }))

    scanned
  }

  expect outcome.steps_reversed == machine.steps_reversed
  expect outcome.steps_reversed <= 6 * description.count("splice")
  expect machine.pictures == pictures_of(outcome.catalog.frames)
  outcome
}

// Returns none for a refusal.
pub fn revision_of(list: Listing, fixes: Str, reel_length: Int) -> Revision? {
  Revision(list, corrections.parse(fixes, reel_length)) catch _ { return none }
}

// These give the new list by way of its printed form, as the next command would get it.

pub fn scanned(description: Str) -> Listing {
  readback.parse(printed_scan(checked_scan(description)))
}

pub fn resumed(description: Str, list: Listing) -> Listing {
  film = reel_of(description)
  progress = Progress(list, film.length)
  var machine = Simulator.new(film)
  outcome = with Machine = edit machine { resume.resume_scan(progress) }
  expect outcome.steps_reversed == machine.steps_reversed

  continued = readback.parse(printed(outcome.list, outcome.steps_reversed))
  expect continued == outcome.list
  expect continued.rows.filter(row => row.number <= list.highest) == list.rows
  expect continued.retired() == list.retired()

  added = continued.rows.filter(row => row.number > list.highest)
  expect added.all(row => row.start >= progress.from)
  expect machine.pictures == pictures_of(added)
  continued
}

// Also returns the pictures that were taken, or else none for a refusal.
pub fn retaken(description: Str, list: Listing, fixes: Str) -> (Listing, List<Picture>)? {
  film = reel_of(description)
  revision = try revision_of(list, fixes, film.length)
  var machine = Simulator.new(film)
  outcome = with Machine = edit machine { retake.retake_pages(revision) }
  (readback.parse(printed(outcome.list, outcome.steps_reversed)), machine.pictures)
}
