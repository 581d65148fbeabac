// The selection points of a systematic sample: start, start + interval, start + 2 * interval and so
// on, along a running total.
import sha256

pub type Interval = Int where it >= 1
pub data Stride { start: Int, interval: Interval } where 1 <= start <= interval

// The start is the SHA-256 of the key as one big-endian number, modulo the interval, plus 1. Anyone
// can work that out without this program. Changing it would make earlier draws unrepeatable.
pub spec fn start_for(key: [u8], interval: Interval) -> Int {
  big_endian(sha256.sha256_of(key)) % interval + 1
}

pub fn Stride.from_key(key: Str, interval: Interval) -> Stride {
  claim result.interval == interval
  claim result.start == start_for(key, interval)

  var remainder: i128 = 0
  for byte in sha256.sha256(key) { remainder = (remainder * 256 + byte) % interval }
  Stride { start: Int(remainder) + 1, interval }
}

// The point with this number, counting from 0.
pub spec fn point(stride: Stride, number: Int) -> Int { stride.start + number * stride.interval }

// How many points are at or below a total.
pub fn Stride.points_up_to(self, total: Int) -> Int {
  claim result >= 0
  claim total < point(self, result)
  claim result == 0 or point(self, result - 1) <= total

  if total < @start { 0 } else { (total - @start) / @interval + 1 }
}

// How many points are above `low`, and at or below `high`.
pub fn Stride.hits(self, low: Int, high: Int) -> Int {
  require 0 <= low <= high
  claim result >= 0
  claim (result > 0) == any number: Int { number >= 0 and low < point(self, number) <= high }
  claim if high - low >= @interval { result > 0 }

  @points_up_to(high) - @points_up_to(low)
}

// The lowest point that's above a total.
pub fn Stride.point_after(self, total: Int) -> Int { @start + @points_up_to(total) * @interval }
