// Sets of hours in the next two days. Hour 0 is this moment, and hour 5 is five hours from it.

// How many hours ahead the board looks.
pub const horizon = 48

pub type Hour = Int where 0 <= it < horizon

// When a job that starts now is done. One that outlasts the horizon is given its last hour, so that
// it's still ranked.
pub fn finish(job_hours: Int) -> Int { min(job_hours, horizon - 1) }

// Each hour is a bit. They're split by day, since a browser is slow with more than 32 at once.
pub type Hours { first_day: u32, second_day: u32 }
  claim @first_day < 1 << 24 and @second_day < 1 << 24

pub const no_hours = Hours { first_day: 0, second_day: 0 }

pub fn Hours.has(self, hour: Hour) -> Bool {
  if hour < 24 { has_bit(@first_day, hour) } else { has_bit(@second_day, hour - 24) }
}

// The hours from `start` up to, but not including, `end`. Either may be past the horizon.
pub fn between(start: Int, end: Int) -> Hours {
  claim every hour in 0..horizon { result.has(hour) == (start <= hour < end) }

  before(end).without(before(start))
}

// The hours that fall in a span of minutes.
pub fn during(start: Int, end: Int) -> Hours {
  claim every hour in 0..horizon { result.has(hour) == (start <= hour * 60 < end) }

  between(start.ceil_div(60), end.ceil_div(60))
}

fn before(end: Int) -> Hours {
  claim every hour in 0..horizon { result.has(hour) == (hour < end) }

  Hours { first_day: low_bits(end.clamp(0, 24)), second_day: low_bits(end.clamp(24, 48) - 24) }
}

pub fn Hours.union(self, other: Hours) -> Hours {
  claim every hour in 0..horizon { result.has(hour) == (@has(hour) or other.has(hour)) }

  Hours { first_day: @first_day | other.first_day, second_day: @second_day | other.second_day }
}

pub fn Hours.intersection(self, other: Hours) -> Hours {
  claim every hour in 0..horizon { result.has(hour) == (@has(hour) and other.has(hour)) }

  Hours { first_day: @first_day & other.first_day, second_day: @second_day & other.second_day }
}

pub fn Hours.without(self, other: Hours) -> Hours {
  claim every hour in 0..horizon { result.has(hour) == (@has(hour) and not other.has(hour)) }

  Hours { first_day: @first_day & ~other.first_day, second_day: @second_day & ~other.second_day }
}

// Whether one of these hours comes before all of the other's.
pub fn Hours.starts_before(self, other: Hours) -> Bool {
  claim result == any hour in 0..horizon {
    @has(hour) and every sooner in 0..=hour { not other.has(sooner) }
  }

  for hour in 0..horizon {
    if other.has(hour) { return false }
    if @has(hour) { return true }
  }

  false
}

pub fn Hours.count(self) -> Int {
  claim result == range_list(0, horizon).count(hour => @has(hour))

  proof counts_hours(self, horizon)
  @first_day.count_ones() + @second_day.count_ones()
}

pub proof fn same_hours(a: Hours, b: Hours) {
  claim (a == b) == every hour in 0..horizon { a.has(hour) == b.has(hour) }
}

// How many bits are set for the hours before `end`.
spec fn ones_before(hours: Hours, end: Int) -> Int {
  require 0 <= end <= horizon

  (hours.first_day & low_bits(min(end, 24))).count_ones()
    + (hours.second_day & low_bits(max(end - 24, 0))).count_ones()
}

proof fn counts_hours(hours: Hours, end: Int) {
  require 0 <= end <= horizon
  claim ones_before(hours, end) == range_list(0, end).count(hour => hours.has(hour))

  if end > 0 {
    counts_hours(hours, end - 1)
    if end <= 24 {
      counts_next_bit(hours.first_day, end - 1)
    } else {
      counts_next_bit(hours.second_day, end - 25)
    }
  }
}

proof fn counts_next_bit(bits: u32, place: Int) {
  require 0 <= place < 24
  claim (bits & low_bits(place + 1)).count_ones()
    == (bits & low_bits(place)).count_ones() + Int(has_bit(bits, place)) by bits
}

fn has_bit(bits: u32, place: Int) -> Bool {
  require 0 <= place < 24

  (bits >> place) & 1 == 1
}

fn low_bits(count: Int) -> u32 {
  require 0 <= count <= 24

  (u32(1) << count) - 1
}

test "a span counts only the hours before the horizon" (start: u8, end: u8) {
  expect between(start, end).count() == max(0, min(Int(end), 48) - Int(start))
}
