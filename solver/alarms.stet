// A clock with one alarm for each id, kept in a radix heap.
//
// An alarm only ever moves to a lower bucket, and there are 63 of those, so its cost doesn't depend
// on how many others there are. A binary heap would add a factor of log n to the solver's cubic
// time.

pub type Alarms {
  pub readonly now: Time,
  pub readonly end: Time,
  // When each id rings, which is `end` if it's not set, and where it is in its bucket.
  slots: List<Slot>,
  // First in, first out, so that the solver's trees grow breadth first among ties.
  ringing: Deque<Size>,
  // Bucket k has the alarms whose highest bit that differs from `now` is bit k.
  buckets: List<List<Alarm>>,
}

pub type Time = Int where it >= 0

type Slot { time: Time, index: Size }
type Alarm { time: Time, id: Size }

// The clock starts at 0 and stops at `end`. An alarm for `end` or later never rings.
pub fn Alarms.new(id_count: Size, end: Time) -> Alarms {
  Alarms {
    now: 0,
    end,
    slots: List.filled(id_count, Slot { time: end, index: 0 }),
    ringing: Deque(),
    buckets: List.filled(63, List<Alarm>()),
  }
}

// Makes `id` ring at `time`, unless it's already set to ring sooner.
pub fn Alarms.ring_by(edit self, id: Size, time: Int) {
  require time >= @now

  slot = @slots[id]
  if time >= slot.time { return }
  if slot.time < @end {
    edit bucket = @buckets[bucket_of(slot.time, @now)]
    @slots[bucket[bucket.size - 1].id].index = slot.index
    _ = bucket.swap_remove(slot.index)
  }

  @insert(Alarm { time, id })
}

// Moves the clock to the next alarm and returns its id. If none is left, the clock moves to `end`.
pub fn Alarms.next(edit self) -> Size? {
  if @ringing.is_empty() { @advance() }
  id = try @ringing.pop_front()
  @slots[id].time = @end
  id
}

fn Alarms.advance(edit self) {
  lowest = @buckets.find_where(bucket => not bucket.is_empty()) else {
    @now = @end
    return
  }

  var alarms = replace(edit @buckets[lowest], [])
  @now = @end
  for alarm in alarms { @now = min(@now, alarm.time) }
  for alarm in alarms { @insert(alarm) }

  // They all went to lower buckets, so this one can have its memory back.
  alarms.clear()
  @buckets[lowest] = alarms
}

fn Alarms.insert(edit self, alarm: Alarm) {
  if alarm.time == @now {
    @slots[alarm.id].time = alarm.time
    @ringing.push_back(alarm.id)
    return
  }

  edit bucket = @buckets[bucket_of(alarm.time, @now)]
  @slots[alarm.id] = Slot { time: alarm.time, index: bucket.size }
  bucket.push(alarm)
}

fn bucket_of(time: Time, now: Time) -> Int { 63 - (u64(time) ^ u64(now)).leading_zeros() }
