// The command. It puts a reel on the simulated machine, scans it, resumes a scan or retakes some of
// its pages, and prints the position list.
import cli
import io
import ./corrections
import ./drive { Fault }
import ./invent
import ./progress { Progress }
import ./readback
import ./reel
import ./refusal { Refusal }
import ./report
import ./resume
import ./retake
import ./revision { Revision }
import ./rig { Machine }
import ./scan
import ./simulator { Simulator }

// Finds the pages on simulated microfilm, and stops each one under the camera.
type Command =
  | scan(reel: cli.File?)                   // scan the reel that a file or standard input describes
  | resume(reel: cli.File, list: cli.File)  // carry on with an incomplete scan
  // retake pages from their true edges
  | retake(reel: cli.File, list: cli.File, corrections: cli.File)
  | invent(Invention)  // print the description of a made-up reel

data Invention {
  pages: u32 = 1000,  // how many pages it has
  seed: u32 = 1,      // which reel to make
}

Command is cli.Cli
Invention is cli.Cli

// A command can fail with these, with a bare Refusal, or with an io.Error as it reads its files.
data RefusedFile { file: cli.File, refusal: Refusal }
data Unfinished { fault: Fault, consequence: LogLine }
data LostOutput { error: io.Error }

fn main() -> u8 {
  command = cli.read<Command>("framefinder") catch e { return cli.report(e) }
  run(command) catch e {
    return match e {
      Unfinished(stop) => io.report(1, "framefinder: {stop.fault.message}, so {stop.consequence}")
      io.Error(error) => io.report(2, "framefinder: {error}")
      Refusal(refusal) => io.report(2, "framefinder: {refusal}")
      RefusedFile(refused) => io.report(2, "framefinder: {refused.file}: {refused.refusal}")
      LostOutput(lost) => io.report(3, "framefinder: output was lost: {lost.error}")
    }
  }

  0
}

fn run(command: Command) {
  match command {
    :scan(file) => run_scan(file?.path())
    :resume(reel_file, list_file) => run_resume(reel_file, list_file)
    :retake(reel_file, list_file, fixes_file) => run_retake(reel_file, list_file, fixes_file)
    :invent(invention) => print(add => invent.describe_reel(invention.pages, invention.seed, add))
  }
}

fn run_scan(path: Path?) {
  film = reel.parse(io.reader_or_stdin(path).read_all())
  outcome = with Machine = Simulator.new(film) { scan.scan_reel() }
  print(add => report.write_scan(outcome, add))
  fail_after(outcome.fault, "the list is incomplete")
}

fn run_resume(reel_file: cli.File, list_file: cli.File) {
  (description, listed) = (io.read(reel_file.path()), io.read(list_file.path()))
  film = naming(reel_file, () => reel.parse(description))
  progress = naming(list_file, () => Progress(readback.parse(listed), film.length))

  outcome = with Machine = Simulator.new(film) { resume.resume_scan(progress) }
  print(add => report.write_listing(outcome.list, outcome.steps_reversed, add))
  fail_after(outcome.list.incomplete?.fault, "the list is incomplete")
}

fn run_retake(reel_file: cli.File, list_file: cli.File, fixes_file: cli.File) {
  (description, listed, fixes) =
    (io.read(reel_file.path()), io.read(list_file.path()), io.read(fixes_file.path()))
  film = naming(reel_file, () => reel.parse(description))
  list = naming(list_file, () => readback.parse(listed))

  // In a closure for `naming`, the list would have to be copied.
  revision = Revision(list, corrections.parse(fixes, film.length)) catch refusal {
    fail RefusedFile { file: fixes_file, refusal }
  }

  outcome = with Machine = Simulator.new(film) { retake.retake_pages(revision) }
  print(add => report.write_listing(outcome.list, outcome.steps_reversed, add))
  fail_after(outcome.fault, "any unfinished groups keep their rows")
}

// Puts the file's name on any refusal.
fn naming<T>(file: cli.File, check: fn() -> T fails Refusal) -> T {
  check() catch refusal { fail RefusedFile { file, refusal } }
}

fn print(write: fn(fn([u8]) fails io.Error) fails io.Error) {
  io.with_stdout(write) catch error { fail LostOutput { error } }
}

fn fail_after(machine_fault: Fault?, consequence: LogLine) {
  if machine_fault is some(fault) { fail Unfinished { fault, consequence } }
}
