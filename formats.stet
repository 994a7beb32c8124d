// Says what the text of each file means, for claims. The names, words and units are written out
// again here, and nothing is shared with the parser, so that one slip can't change both.

part of cpustat

// The longest Duration, in microseconds.
spec fn longest_time() -> Int { 1 << 60 }

// The microseconds in a quota or a period, or none if it isn't a number above zero.
spec fn stated_micros(text: [u8]) -> Int? {
  micros = try parsed_int(text.trim())
  if 0 < micros <= longest_time() { micros } else { none }
}

spec fn is_quota(text: [u8], unlimited_word: [u8]) -> Bool {
  text.trim() == unlimited_word or stated_micros(text) is not none
}

spec fn states_quota(text: [u8], unlimited_word: [u8], quota: Quota) -> Bool {
  match quota {
    :unlimited => text.trim() == unlimited_word
    :limited(time) => text.trim() != unlimited_word and stated_micros(text) == time.micros()
  }
}

// cpu.max holds the quota, a space and the period.
spec fn v2_quota_text(text: [u8]) -> [u8] { text.trim().cut(' ').0 }
spec fn v2_period_text(text: [u8]) -> [u8] { text.trim().cut(' ').1 else [] }

spec fn is_v2_limit(text: [u8]) -> Bool {
  is_quota(v2_quota_text(text), "max") and stated_micros(v2_period_text(text)) is not none
}

spec fn states_v2_limit(text: [u8], limit: Limit) -> Bool {
  states_quota(v2_quota_text(text), "max", limit.quota)
    and stated_micros(v2_period_text(text)) == limit.period.micros()
}

spec fn is_v1_limit(quota: [u8], period: [u8]) -> Bool {
  is_quota(quota, "-1") and stated_micros(period) is not none
}

spec fn states_v1_limit(quota: [u8], period: [u8], limit: Limit) -> Bool {
  states_quota(quota, "-1", limit.quota) and stated_micros(period) == limit.period.micros()
}
