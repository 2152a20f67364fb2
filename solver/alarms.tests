test "alarms ring in order of time, and ties in the order that they were set" {
  var alarms = Alarms.new(4, 100)
  for (id, time) in [(0, 70), (3, 5), (1, 5), (2, 100), (0, 9), (3, 50)] {
    alarms.ring_by(id, time)
  }

  expect alarms.next() == 3 and alarms.next() == 1 and alarms.now == 5
  expect alarms.next() == 0 and alarms.now == 9
  expect alarms.next() is none and alarms.now == 100
}

type Id = Int where 0 <= it < 8
type Shift = Int where 0 <= it < 48
type Step = set(Id, u8, Shift) | wait

test "they behave like a list of times that's searched for the earliest" (steps: List<Step>) {
  end = Int.max_value()
  var alarms = Alarms.new(8, end), times = List.filled(8, end)
  for step in steps + List.filled(8, Step.wait) {
    match step {
      :set(id, delay, shift) => {
        time = alarms.now + (Int(delay) << shift)
        alarms.ring_by(id, time)
        times[id] = min(times[id], time)
      }
      :wait => if times.any(time => time < end) {
        id = alarms.next() else panic("an alarm was lost")
        expect times[id] == alarms.now and times.min() == alarms.now
        times[id] = end
      }
    }
  }

  expect alarms.next() is none
}
