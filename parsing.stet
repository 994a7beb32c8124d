// Parses the kernel's files, for both versions of control groups.

part of cpustat

const stat_file = "cpu.stat"
const v2_limit_file = "cpu.max"
const v1_quota_file = "cpu.cfs_quota_us"
const v1_period_file = "cpu.cfs_period_us"

// The version of control groups decides the files' names and units.
pub table Version | time_key: Str    | time_units_per_us: u64 {
  v1              | "throttled_time" | 1000
  v2              | "throttled_usec" | 1
}

// Parses cpu.stat, which also shows the version. It skips the lines that it doesn't need, since
// each kernel has different ones.
fn parse_stat(text: Str) -> (Version, Counters) {
  claim succeeds == has_counters(text)
  claim if succeeds {
    (result.0 == :v1) == is_v1_stat(text) and states_counters(text, result.1)
  } else if has_only_usage(text) {
    fails :no_controller
  } else {
    fails :malformed(_)
  }

  // In version 2, a group without the cpu controller still has this file, but only for its usage.
  if has_key(text, "usage_usec") and not has_key(text, "nr_periods") {
    fail ReadError.no_controller
  }

  version: Version = if has_key(text, Version.v1.time_key) { :v1 } else { :v2 }
  counters = Counters {
    periods: stat_value(text, "nr_periods", parse_count),
    throttled_periods: stat_value(text, "nr_throttled", parse_count),
    throttled_time: stat_value(text, version.time_key, word => parse_time_spent(word, version)),
  }

  (version, counters)
}

fn has_key(text: Str, key: Str) -> Bool {
  claim result == (lines_for(text, key).size > 0)

  text.lines().any(line => line.words().first() == key)
}

// A key has to appear exactly once, since a guess at its value could raise or hide an alert.
fn stat_value<T: Owned>(text: Str, key: Str, parse: fn(Str) -> T?) -> T {
  claim if stated_word(text, key) is some(word) and parse(word) is some(value) {
    succeeds and identical(result, value)
  } else {
    fails :malformed(_)
  }

  lines = text.lines().filter(line => line.words().first() == key)
  [line] = lines else fail malformed(stat_file, key)
  [_, value] = line.words().list() else fail malformed(stat_file, key)
  parse(value) else fail malformed(stat_file, key)
}

// The kernel keeps these counts in signed 32-bit integers, so one turns negative after 2^31
// periods, which can be just 25 days. Reading it as unsigned lets it go on growing until it wraps
// to 0.
fn parse_count(word: Str) -> Count? {
  claim result == count_in(word)

  number = try word.to_int()
  if number >= 0 { number } else { Int(u32.wrap(try i32.of(number))) }
}

fn parse_time_spent(word: Str, version: Version) -> TimeSpent? {
  claim result?.micros() == micros_in(word, is_v1: version == :v1)

  micros = try Int.of((try word.to_u64()) / version.time_units_per_us)
  TimeSpent.of(try Duration.checked_from_micros(micros))
}

// Parses cpu.max, such as "50000 100000" or "max 100000".
fn parse_v2_limit(text: Str) -> Limit {
  claim succeeds == is_v2_limit(text)
  claim if succeeds { states_v2_limit(text, result) } else { fails :malformed(_) }

  (quota, period) = text.trim().cut(' ')
  Limit {
    quota: parse_quota(quota, unlimited_word: "max") else fail malformed(v2_limit_file, "quota"),
    period: parse_setting(period else "") else fail malformed(v2_limit_file, "period"),
  }
}

// Parses cpu.cfs_quota_us and cpu.cfs_period_us, which each hold one number.
fn parse_v1_limit(quota: Str, period: Str) -> Limit {
  claim succeeds == is_v1_limit(quota, period)
  claim if succeeds { states_v1_limit(quota, period, result) } else { fails :malformed(_) }

  Limit {
    quota: parse_quota(quota, unlimited_word: "-1") else fail malformed(v1_quota_file, "quota"),
    period: parse_setting(period) else fail malformed(v1_period_file, "period"),
  }
}

fn parse_quota(text: Str, unlimited_word: Str) -> Quota? {
  claim (result == :unlimited) == (text.trim() == unlimited_word)

  if text.trim() == unlimited_word { :unlimited } else { :limited(try parse_setting(text)) }
}

// The kernel never allows a quota or a period of 0, and a caller may divide by either.
fn parse_setting(text: Str) -> PositiveTime? {
  PositiveTime.of(try Duration.checked_from_micros(try text.trim().to_int()))
}

fn malformed(file: Str, field: Str) -> ReadError { :malformed(BadField { file, field }) }
