// How the slots, the queue and the buckets agree, and why moving the clock keeps them so.
part of alarms

pub spec fn Alarms.is_valid(self) -> Bool {
  opaque
  @has_true_entries() and every id in 0..@slots.size { @has_placed(id) }
}

// Each entry of the queue or a bucket is the one that its slot describes.
spec fn Alarms.has_true_entries(self) -> Bool {
  ringing = @ringing.items()
  @now <= @end
    and @buckets.size == 63
    and (every i, id in ringing {
      id < @slots.size and @slots[id].time == @now < @end and every j in 0..i { ringing[j] != id }
    })
    and every k, bucket in @buckets {
      every index, alarm in bucket {
        alarm.id < @slots.size
          and @slots[alarm.id].time == alarm.time
          and @slots[alarm.id].index == index
          and @now < alarm.time < @end
          and bucket_of(alarm.time, @now) == k
      }
    }
}

// If the id's alarm is set, it has an entry.
spec fn Alarms.has_placed(self, id: Int) -> Bool {
  slot = @slots.get(id) else return false
  if slot.time == @end { return true }
  if slot.time == @now {
    return any other in @ringing.items() { other == id }
  }

  bucket = @buckets.get(bucket_of(slot.time, @now)) else return false
  slot.index < bucket.size and bucket[slot.index].id == id
}

spec fn Alarms.lacks(self, id: Int) -> Bool {
  (every other in @ringing.items() { other != id }) and every bucket in @buckets {
    every alarm in bucket { alarm.id != id }
  }
}

// When the clock moves to an alarm, those in higher buckets are still to come, and stay put.
proof fn higher_bucket_stays(was: Time, now: Time, time: Time) {
  require was < now, was < time, bucket_of(now, was) < bucket_of(time, was)
  claim now < time and bucket_of(time, now) == bucket_of(time, was) by bits
}

// The others in its own bucket belong in lower ones.
proof fn same_bucket_falls(was: Time, now: Time, time: Time) {
  require was < now <= time, bucket_of(now, was) == bucket_of(time, was)
  claim time == now or bucket_of(time, now) < bucket_of(now, was) by bits
}
