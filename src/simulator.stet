// A simulated machine with a reel on it. It panics if it's driven in a way that would scratch the
// film or spoil a picture.
import ./optics { Optics }
import ./reel { Reel }
import ./rig { Glass, Lamp, Machine, Reading, sensor_lead, threaded_position, worst_slip }

pub data Picture { number: Int, position: Int, lamp: Lamp }

// `joints` has the splices that haven't been through the rollers yet, with the nearest last.
// `sensed` is the first position that hasn't been read.
pub type Simulator {
  optics: Optics,
  length: Int,
  joints: List<Int>,
  jam: Int?,
  glass_sticks_from: Int?,
  position: Int = threaded_position,
  farthest: Int = threaded_position,
  sensed: Int = 0,
  glass: Glass = :closed,
  is_glass_stuck: Bool = false,
  lamp: Lamp? = none,
  pub readonly pictures: List<Picture> = [],
  pub readonly steps_reversed: Int = 0,
}
  claim @position <= @farthest

pub fn Simulator.new(film: Reel) -> Simulator {
  var joints = film.features.filter(each => each.mark is :splice).map(splice => splice.middle())
  joints.sort_by_int(joint => -joint)
  Simulator {
    optics: Optics.new(film),
    length: film.length,
    joints,
    jam: film.features.first_where(each => each.mark is :jam)?.start,
    glass_sticks_from: film.features.first_where(each => each.mark is :stuck_glass)?.start,
  }
}

pub Simulator is Machine {
  fn wind(edit self, steps: Int) -> Int {
    claim result == @position

    if @glass is :closed { panic("the film was wound with the glass closed") }

    var stop = @position + steps
    if @joints.last() is some(joint) and joint <= stop { stop = max(stop + slip_at(joint), joint) }
    stop = min(stop, @jam else stop)
    while @joints.last() is some(joint) and joint <= stop { _ = @joints.pop() }

    @steps_reversed += max(@position - stop, 0)
    @position = stop
    @farthest = max(@farthest, stop)
    stop
  }

  fn read_sensors(edit self, edit readings: List<Reading>) {
    // The readings stop short of the sensors only at the end of the reel.
    claim readings.size - (old readings).size == @sensed - old @sensed
    claim @sensed == @length or @position + sensor_lead <= @sensed < @length

    reached = min(@farthest + sensor_lead, @length)
    @optics.read(reached - @sensed, edit readings)
    @sensed = reached
  }

  fn move_glass(edit self, to: Glass) -> Glass {
    if not @is_glass_stuck { @glass = to }
    @glass
  }

  fn set_lamp(edit self, lamp: Lamp) { @lamp = lamp }

  fn capture(edit self, number: Int, position: Int) {
    if @glass is :open { panic("a picture was taken with the glass open") }
    if position != @position { panic("a picture was labeled with the wrong position") }
    lamp = @lamp.take() else panic("a picture was taken without setting the lamp for it")
    @pictures.push(Picture { number, position, lamp })
    @is_glass_stuck = @glass_sticks_from is some(from) and from <= position
  }
}

// Splices in different places slip by different amounts, but a run always repeats exactly.
fn slip_at(joint: Int) -> Int { joint % (2 * worst_slip + 1) - worst_slip }
