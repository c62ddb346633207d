// The command. It puts a reel on the simulated machine, scans it, resumes a scan or retakes some of
// its pages, and prints the position list.
import cli
import io
import ./corrections
import ./invent
import ./progress { Progress }
import ./readback
import ./reel
import ./refusal { Refusal }
import ./report
import ./resume
import ./retake
import ./revision { Revision }
import ./rig { Machine }
import ./scan
import ./simulator { Simulator }

// Finds the pages on simulated microfilm, and stops each one under the camera.
type Command =
  | scan(reel: cli.File?)                   // scan the reel that a file or standard input describes
  | resume(reel: cli.File, list: cli.File)  // carry on with an incomplete scan
  // retake pages from their true edges
  | retake(reel: cli.File, list: cli.File, corrections: cli.File)
  | invent(Invention)  // print the description of a made-up reel

data Invention {
  pages: u32 = 1000,  // how many pages it has
  seed: u32 = 1,      // which reel to make
}

Command is cli.Cli
Invention is cli.Cli

fn main() -> u8 {
  command = cli.read<Command>("framefinder") catch e { return cli.report(e) }
  match command {
    :scan(file) => run_scan(file?.path())
    :resume(reel_file, list_file) => run_resume(reel_file, list_file)
    :retake(reel_file, list_file, fixes_file) => run_retake(reel_file, list_file, fixes_file)
    :invent(invention) => run_invent(invention)
  }
}

fn run_scan(path: Path?) -> u8 {
  description = io.reader_or_stdin(path).read_all() catch e {
    return io.report(2, "framefinder: {e}")
  }

  film = reel.parse(description) catch bad { return io.report(2, "framefinder: {bad}") }

  outcome = with Machine = Simulator.new(film) { scan.scan_reel() }
  io.with_stdout(add => report.write_scan(outcome, add)) catch e { return report_lost_output(e) }
  fault = outcome.fault else return 0
  io.report(1, "framefinder: {fault.message}, so the list is incomplete")
}

fn run_resume(reel_file: cli.File, list_file: cli.File) -> u8 {
  (description, listed) = {
    (io.read(reel_file.path()), io.read(list_file.path()))
  } catch e {
    return io.report(2, "framefinder: {e}")
  }

  film = reel.parse(description) catch bad { return report_bad_reel(reel_file, bad) }
  progress = Progress(readback.parse(listed), film.length) catch e {
    return io.report(2, "framefinder: {list_file}: {e}")
  }

  outcome = with Machine = Simulator.new(film) { resume.resume_scan(progress) }
  io.with_stdout(add => report.write_listing(outcome.list, outcome.steps_reversed, add)) catch e {
    return report_lost_output(e)
  }

  incomplete = outcome.list.incomplete else return 0
  io.report(1, "framefinder: {incomplete.fault.message}, so the list is incomplete")
}

fn run_retake(reel_file: cli.File, list_file: cli.File, fixes_file: cli.File) -> u8 {
  (description, listed, fixes) = {
    (io.read(reel_file.path()), io.read(list_file.path()), io.read(fixes_file.path()))
  } catch e {
    return io.report(2, "framefinder: {e}")
  }

  film = reel.parse(description) catch bad { return report_bad_reel(reel_file, bad) }
  list = readback.parse(listed) catch e { return io.report(2, "framefinder: {list_file}: {e}") }
  revision = Revision(list, corrections.parse(fixes, film.length)) catch e {
    return io.report(2, "framefinder: {fixes_file}: {e}")
  }

  outcome = with Machine = Simulator.new(film) { retake.retake_pages(revision) }
  io.with_stdout(add => report.write_listing(outcome.list, outcome.steps_reversed, add)) catch e {
    return report_lost_output(e)
  }

  fault = outcome.fault else return 0
  io.report(1, "framefinder: {fault.message}, so any unfinished groups keep their rows")
}

fn run_invent(invention: Invention) -> u8 {
  io.with_stdout(add => invent.describe_reel(invention.pages, invention.seed, add)) catch e {
    return report_lost_output(e)
  }

  0
}

fn report_bad_reel(file: cli.File, bad: Refusal) -> u8 {
  io.report(2, "framefinder: {file}: {bad}")
}

fn report_lost_output(error: io.Error) -> u8 {
  io.report(3, "framefinder: output was lost: {error}")
}
