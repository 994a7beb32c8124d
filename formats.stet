// Says what the text of each file means, for claims. The names, words and units are written out
// again here, and none of the parser's code is used, so that one slip can't change both.

part of cpustat

// The longest Duration, in microseconds.
spec fn longest_time() -> Int { 1 << 60 }

// The microseconds in a quota or a period, or none if it isn't a number above zero.
spec fn stated_micros(text: [u8]) -> Int? {
  micros = try parsed_int(text.trim())
  if 0 < micros <= longest_time() { micros } else { none }
}

spec fn is_quota(text: [u8], unlimited_word: [u8]) -> Bool {
  text.trim() == unlimited_word or stated_micros(text) is not none
}

spec fn states_quota(text: [u8], unlimited_word: [u8], quota: Quota) -> Bool {
  match quota {
    :unlimited => text.trim() == unlimited_word
    :limited(time) => text.trim() != unlimited_word and stated_micros(text) == time.micros()
  }
}

// cpu.max holds the quota, a space and the period.
spec fn v2_quota_text(text: [u8]) -> [u8] { text.trim().cut(' ').0 }
spec fn v2_period_text(text: [u8]) -> [u8] { text.trim().cut(' ').1 else [] }

spec fn is_v2_limit(text: [u8]) -> Bool {
  is_quota(v2_quota_text(text), "max") and stated_micros(v2_period_text(text)) is not none
}

spec fn states_v2_limit(text: [u8], limit: Limit) -> Bool {
  states_quota(v2_quota_text(text), "max", limit.quota)
    and stated_micros(v2_period_text(text)) == limit.period.micros()
}

spec fn is_v1_limit(quota: [u8], period: [u8]) -> Bool {
  is_quota(quota, "-1") and stated_micros(period) is not none
}

spec fn states_v1_limit(quota: [u8], period: [u8], limit: Limit) -> Bool {
  states_quota(quota, "-1", limit.quota) and stated_micros(period) == limit.period.micros()
}

// The lines of cpu.stat whose first word is `key`.
spec fn lines_for(stat: Str, key: [u8]) -> [Str] {
  stat.lines().filter(line => line.word_list().first() == key)
}

// The word after `key`, or none unless the key has exactly one line, with exactly one value.
spec fn stated_word(stat: Str, key: [u8]) -> [u8]? {
  [line] = lines_for(stat, key) else return none
  [_, word] = line.word_list() else return none
  word
}

// A negative count is a 32-bit one that has passed 2^31.
spec fn count_in(word: [u8]) -> Int? {
  number = try parsed_int(word)
  if not (-(1 << 31) <= number < 1 << 63) { return none }
  if number < 0 { number + (1 << 32) } else { number }
}

// Time throttled is an unsigned 64-bit number, of nanoseconds in version 1.
spec fn micros_in(word: [u8], is_v1: Bool) -> Int? {
  if word.size == 0 or not every c in word { digit_of(c) < 10 } { return none }
  number = value_of_digits(word, 10)
  micros = if is_v1 { number / 1000 } else { number }
  if number < 1 << 64 and micros <= longest_time() { micros } else { none }
}

spec fn is_v1_stat(stat: Str) -> Bool { lines_for(stat, "throttled_time").size > 0 }

spec fn stated_count(stat: Str, key: [u8]) -> Int? { count_in(try stated_word(stat, key)) }

spec fn stated_throttled_micros(stat: Str) -> Int? {
  if is_v1_stat(stat) {
    micros_in(try stated_word(stat, "throttled_time"), is_v1: true)
  } else {
    micros_in(try stated_word(stat, "throttled_usec"), is_v1: false)
  }
}

// Whether this is the cpu.stat of a version 2 group whose cpu controller is off.
spec fn has_only_usage(stat: Str) -> Bool {
  lines_for(stat, "usage_usec").size > 0 and lines_for(stat, "nr_periods").size == 0
}

spec fn has_counters(stat: Str) -> Bool {
  stated_count(stat, "nr_periods") is not none
    and stated_count(stat, "nr_throttled") is not none
    and stated_throttled_micros(stat) is not none
}

spec fn states_counters(stat: Str, counters: Counters) -> Bool {
  stated_count(stat, "nr_periods") == counters.periods
    and stated_count(stat, "nr_throttled") == counters.throttled_periods
    and stated_throttled_micros(stat) == counters.throttled_time.micros()
}
