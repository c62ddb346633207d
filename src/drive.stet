// Moves the film and works the glass.
import ./rig { Lamp, Machine, threaded_position, worst_slip }

// A move to a frame stops this far short first, so that a slip on the long part can't overrun it.
const approach = worst_slip + 2

// A slipping film still gets a step further each time, so this many moves leave some to spare.
const most_moves = 2 * approach

pub table Fault  | message: LogLine {
  jammed         | "the film is jammed"
  glass_not_open | "the glass won't open"
  glass_not_shut | "the glass won't close"
}

// `position` is the encoder's latest answer, and `target` is where the film was last sent.
pub type Drive {
  pub readonly position: Int = threaded_position,
  pub readonly steps_reversed: Int = 0,
  pub readonly target: ProofOnly<Int> = proof_only(threaded_position),
}

pub fn Drive.new() -> Drive { Drive {} }

// Whether `now` is where the encoder last said that the film is, or else `before` if it hasn't
// moved.
pub spec fn follows_encoder(before: Int, now: Int) -> Bool {
  if Machine.wind called { last Machine.wind(_) returned at and at == now } else { now == before }
}

// The same, for where the film was last sent.
pub spec fn follows_targets(before: Int, now: Int) -> Bool {
  if Drive.wind_to called {
    last Drive.wind_to(_, to) returned _ and to == now
  } else {
    now == before
  }
}

pub fn open_glass() {
  if Machine.move_glass(:open) is not :open { fail Fault.glass_not_open }
}

// Winds forward until the camera is at this position or beyond it.
pub fn Drive.reach(edit self, target: Int) {
  proved require target >= @target or @position >= @target
  claim if succeeds { @position >= target and @position >= @target }
  claim @target <= max(target, old @target)
  claim follows_encoder(old @position, @position) and follows_targets(old @target, @target)

  for _ in 0..most_moves {
    invariant @target <= max(target, old @target) and (target >= @target or @position >= @target)
    invariant follows_encoder(old @position, @position) and follows_targets(old @target, @target)

    if @position >= target { return }
    @wind_to(target)
  }

  if @position < target { fail Fault.jammed }
}

pub fn Drive.stop_at(edit self, target: Int) {
  proved require target >= @target and @position >= @target
  claim if succeeds { @position == target and @target <= target }
  claim follows_encoder(old @position, @position) and follows_targets(old @target, @target)

  @reach(target - approach)
  for _ in 0..most_moves {
    invariant @target <= target
    invariant follows_encoder(old @position, @position) and follows_targets(old @target, @target)

    if @position == target { return }
    @wind_to(target)
  }

  if @position != target { fail Fault.jammed }
}

// The film is never sent to a place before one that it's been sent to. So if it goes backward, the
// motor had taken it too far, and it goes back no further than where it should have stopped.
fn Drive.wind_to(edit self, target: Int) {
  proved require target >= @target
  claim before Machine.wind(steps) { old @position + steps == target }
  claim Machine.wind.calls.size == 1 and @target == target

  @target = proof_only(target)
  reached = Machine.wind(target - @position)
  @steps_reversed += max(@position - reached, 0)
  @position = reached
}

// Leaves the glass closed, so that the caller can record the picture before anything else can fail.
pub fn Drive.photograph(self, number: Int, lamp: Lamp) {
  if Machine.move_glass(:closed) is not :closed { fail Fault.glass_not_shut }
  Machine.set_lamp(lamp)
  Machine.capture(number, @position)
}
