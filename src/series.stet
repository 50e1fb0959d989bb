// A series is one sensor's samples in order of time, with one for each millisecond at most.
pub trait Timed { time(self) -> Int uses nothing }

pub spec fn is_in_order<T: Timed>(series: [T]) -> Bool {
  every j in 0..series.size {
    every i in 0..j { series[i].time() < series[j].time() }
  }
}

// Returns false, and changes nothing, if the item's millisecond is taken.
pub fn insert<T: Timed>(edit series: List<T>, take item: T) -> Bool {
  index = count_before(series, item.time())
  if series.get(index)?.time() == item.time() { return false }
  series.insert(index, item)
  true
}

// Returns the items from `start`, and before `end`.
pub fn between<T: Timed>(series: [T], start: Int, end: Int) -> [T] {
  proved require is_in_order(series)
  require start <= end

  series[count_before(series, start)..count_before(series, end)]
}

pub fn drop_before<T: Timed + Equal>(edit series: List<T>, time: Int) {
  proved require is_in_order(series)
  claim is_in_order(series)
  claim every item: T {
    series.has(item) == ((old series).has(item) and item.time() >= time)
  }

  series.remove_range(0, count_before(series, time))
}

fn count_before<T: Timed>(series: [T], time: Int) -> Int {
  claim 0 <= result <= series.size
  claim if is_in_order(series) {
    every i, item in series { (i < result) == (item.time() < time) }
  }

  series.partition_point(item => item.time() < time)
}
