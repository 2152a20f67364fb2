// A clock with one alarm for each id, kept in a radix heap.
//
// An alarm only ever moves to a lower bucket, and there are 63 of those, so its cost doesn't depend
// on how many others there are. A binary heap would add a factor of log n to the solver's cubic
// time.
part proofs/alarms

pub type Alarms {
  pub readonly now: Time,
  pub readonly end: Time,
  // When each id rings, which is `end` if it's not set, and where it is in its bucket.
  slots: List<Slot>,
  // First in, first out, so that the solver's trees grow breadth first among ties.
  ringing: Deque<Size>,
  // Bucket k has the alarms whose highest bit that differs from `now` is bit k.
  buckets: List<List<Alarm>>,
}

pub type Time = Int where it >= 0

type Slot { time: Time, index: Size }
type Alarm { time: Time, id: Size }

pub spec fn Alarms.id_count(self) -> Int { @slots.size }

// When an id rings, or `end` if it's not set.
pub spec fn Alarms.time_of(self, id: Int) -> Int {
  if 0 <= id < @slots.size { @slots[id].time } else { @end }
}

// Whether the clock is where it was, and no alarm has been put off.
pub spec fn Alarms.is_no_later_than(self, was: Alarms) -> Bool {
  @now == was.now
    and @end == was.end
    and every id in 0..@id_count() { @time_of(id) <= was.time_of(id) }
}

// The clock starts at 0 and stops at `end`. An alarm for `end` or later never rings.
internal fn Alarms.new(id_count: Size, end: Time) -> Alarms {
  claim result.is_valid() and result.now == 0 and result.end == end
  claim result.id_count() == id_count and every id in 0..id_count { result.time_of(id) == end }

  Alarms {
    now: 0,
    end,
    slots: List.filled(id_count, Slot { time: end, index: 0 }),
    ringing: Deque(),
    buckets: List.filled(63, List<Alarm>()),
  }
}

// Makes `id` ring at `time`, unless it's already set to ring sooner.
internal fn Alarms.ring_by(edit self, id: Size, time: Int) {
  require id < @slots.size, time >= @now
  proved require @is_valid()
  claim @is_valid() and @now == old @now and @end == old @end and @id_count() == old @id_count()
  claim @time_of(id) == min(time, (old self).time_of(id))
  claim every other in 0..@id_count() {
    other == id or @time_of(other) == (old self).time_of(other)
  }

  slot = @slots[id]
  if time >= slot.time { return }
  if slot.time < @end {
    edit bucket = @buckets[bucket_of(slot.time, @now)]
    @slots[bucket[bucket.size - 1].id].index = slot.index
    _ = bucket.swap_remove(slot.index)
  }

  @insert(Alarm { time, id })
}

// Moves the clock to the next alarm and returns its id. If none is left, the clock moves to `end`.
internal fn Alarms.next(edit self) -> Size? {
  proved require @is_valid()
  claim @is_valid()
    and old @now <= @now <= @end
    and @end == old @end
    and @id_count() == old @id_count()
  claim terminates

  // No alarm is lost, and none rings early or late.
  claim if result is some(id) {
    id < @id_count() and (old self).time_of(id) == @now < @end
  } else {
    @now == @end
  }

  claim every id in 0..@id_count() {
    (old self).time_of(id) >= @now
      and @time_of(id) == if result == id { @end } else { (old self).time_of(id) }
  }

  if @ringing.is_empty() { @advance() }
  id = try @ringing.pop_front()
  @slots[id].time = @end
  id
}

fn Alarms.advance(edit self) {
  proved require @is_valid(), @ringing.is_empty()
  claim @is_valid() and old @now <= @now and @end == old @end and @slots.size == old @slots.size
  claim every id, slot in @slots { slot.time == (old @slots)[id].time }
  claim @ringing.size > 0 or @now == @end

  lowest = @buckets.find_where(bucket => not bucket.is_empty()) else {
    @now = @end
    return
  }

  var alarms = replace(edit @buckets[lowest], [])
  @now = @end
  for done, alarm in alarms {
    invariant every i in 0..done { @now <= alarms[i].time }
    invariant if done == 0 {
      @now == @end
    } else {
      any i in 0..done { @now == alarms[i].time }
    }

    @now = min(@now, alarm.time)
  }

  prove old @now < @now < @end and bucket_of(@now, old @now) == lowest
  prove every k, bucket in @buckets {
    every alarm in bucket { @now < alarm.time and bucket_of(alarm.time, @now) == k }
  } by {
    higher_bucket_stays(old @now, @now, alarm.time)
  }

  prove every alarm in alarms { alarm.time == @now or bucket_of(alarm.time, @now) < lowest } by {
    same_bucket_falls(old @now, @now, alarm.time)
  }

  for done, alarm in alarms {
    invariant @has_true_entries() and @buckets[lowest].size == 0
    invariant every i in done..alarms.size { @lacks(alarms[i].id) }
    invariant every id, slot in old @slots {
      @has_placed(id) or (done <= slot.index < alarms.size and alarms[slot.index].id == id)
    }

    @insert(alarm)
  }

  // They all went to lower buckets, so this one can have its memory back.
  alarms.clear()
  @buckets[lowest] = alarms
}

fn Alarms.insert(edit self, alarm: Alarm) {
  proved require @has_true_entries(), @lacks(alarm.id), alarm.id < @slots.size
  proved require @now <= alarm.time < @end
  claim @has_true_entries() and @has_placed(alarm.id) and @slots[alarm.id].time == alarm.time
  claim @now == old @now and @end == old @end and @slots.size == old @slots.size
  claim every id in 0..@slots.size {
    id == alarm.id
      or (@slots[id] == (old @slots)[id]
        and (if (old self).has_placed(id) { @has_placed(id) })
        and if (old self).lacks(id) { @lacks(id) })
  }

  claim @ringing.size == old @ringing.size + if alarm.time == @now { 1 } else { 0 }
  claim every k in 0..63 {
    (alarm.time != @now and k == bucket_of(alarm.time, @now))
      or @buckets[k].size == (old @buckets)[k].size
  }

  if alarm.time == @now {
    @slots[alarm.id].time = alarm.time
    @ringing.push_back(alarm.id)
    return
  }

  edit bucket = @buckets[bucket_of(alarm.time, @now)]
  @slots[alarm.id] = Slot { time: alarm.time, index: bucket.size }
  bucket.push(alarm)
}

fn bucket_of(time: Time, now: Time) -> Int {
  claim time == now or 0 <= result < 63

  63 - (u64(time) ^ u64(now)).leading_zeros()
}
