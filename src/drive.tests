import ./films { reel_of }
import ./simulator { Picture, Simulator }

fn machine_with(description: Str) -> Simulator { Simulator.new(reel_of(description)) }

fn stop_at(target: Int) -> Drive {
  var drive = Drive.new()
  open_glass()
  drive.stop_at(target)
  drive
}

test "the film stops on the spot, and reverses only if a splice slips on the approach" {
  joint = each(60..=110)
  var machine = machine_with("splice 20 {joint - 10}; gap 200")
  drive = with Machine = edit machine { stop_at(100) }
  expect drive.position == 100 and drive.steps_reversed == machine.steps_reversed
  expect drive.steps_reversed <= if 100 - approach < joint <= 100 { worst_slip } else { 0 }
}

test "a splice on every step isn't taken for a jam" {
  splices = List.filled_by(60, at => "splice 2 {at};").join("")
  target = each(20..50)
  with Machine = machine_with("{splices} gap 200") { expect stop_at(target).position == target }
}

test "a jam is reported" {
  with Machine = machine_with("gap {each(50, 99)}; jam; gap 200") {
    expect stop_at(100) fails :jammed
  }
}

test "a picture is taken where the film stopped" with Machine = machine_with("gap 200") {
  stop_at(100).photograph(7, 120)
  expect Machine.pictures == [Picture { number: 7, position: 100, lamp: 120 }]
}

test "no picture is taken if the glass won't close" with Machine = machine_with("gap 200") {
  drive = stop_at(100)
  Machine.move_glass.answer_next(:open)
  expect drive.photograph(1, 100) fails :glass_not_shut
  expect Machine.pictures.is_empty()
}
