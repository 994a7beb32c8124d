const v2_stat = """
  usage_usec 28210932
  user_usec 19051480
  system_usec 9159452
  core_sched.force_idle_usec 0
  nr_periods 1200
  nr_throttled 300
  throttled_usec 4500000
  nr_bursts 0
  burst_usec 0

  """

const v1_stat = """
  nr_periods 1200
  nr_throttled 300
  throttled_time 4500000999
  nr_bursts 0
  burst_time 0

  """

test "both versions of cpu.stat give the same counters" {
  counters = Counters { periods: 1200, throttled_periods: 300, throttled_time: 4.5s }
  expect parse_stat(v2_stat) == (:v2, counters)
  expect parse_stat(v1_stat) == (:v1, counters)
}

test "any counters read back, in any order" (counters: Counters) {
  text = """
    throttled_usec {counters.throttled_time.micros()}
    nr_throttled_elsewhere 5
    nr_throttled {counters.throttled_periods}
    nr_periods {counters.periods}
    """

  expect parse_stat(text) == (:v2, counters)
}

test "a group without the cpu controller isn't taken for one that's never throttled" {
  expect parse_stat("usage_usec 9\nuser_usec 5\nsystem_usec 4\n") fails :no_controller
}

test "a counter that's missing, repeated or not a number is refused by name" {
  line = each(
    "",
    "nr_throttled",
    "nr_throttled many",
    "nr_throttled 1.5",
    "nr_throttled 3 4",
    "nr_throttled 3\nnr_throttled 4",
    "nr_throttled 9223372036854775808",
  )

  expect parse_stat("nr_periods 9\n{line}\nthrottled_usec 5\n") fails :malformed(BadField {
    file: "cpu.stat",
    field: "nr_throttled",
  })
}

test "each counter of either version has to appear exactly once" {
  keys = ["nr_periods", "nr_throttled", each("throttled_time", "throttled_usec")]
  at = each(0..3)
  var lines = keys.map(key => "{key} 1\n")
  lines[at] = lines[at].repeat(each(0, 2))

  // With no time at all, nothing shows the version, and it's taken to be 2.
  field = if at == 2 and lines[at].is_empty() { "throttled_usec" } else { keys[at] }
  expect parse_stat(lines.join("")) fails :malformed(BadField { file: "cpu.stat", field: named })
    and named == field
}

expect parse_stat("") fails :malformed(BadField { file: "cpu.stat", field: "nr_periods" })

test parse_count {
  "0"           => 0
  "2147483647"  => 2147483647
  "-2147483648" => 2147483648
  "-1"          => 4294967295
  "-2147483649" => none
}

test "time throttled can be as large as the kernel's counter, and is never negative" {
  expect parse_time_spent("18446744073709551615", :v1)?.micros() == 18446744073709551
  expect parse_time_spent("18446744073709551", :v2)?.micros() == 18446744073709551
  expect parse_time_spent("18446744073709551615", :v2) is none
  expect parse_time_spent("-1", each(Version.all)) is none
}

test "a quota and its period are in microseconds" {
  limit = Limit { quota: :limited(50ms), period: 100ms }
  expect parse_v2_limit("50000 100000\n") == limit
  expect parse_v1_limit("50000\n", "100000\n") == limit
}

test "each version has its own word for unlimited" {
  limit = Limit { quota: :unlimited, period: 100ms }
  expect parse_v2_limit("max 100000\n") == limit
  expect parse_v1_limit("-1\n", "100000\n") == limit
  expect parse_v2_limit("-1 100000\n") fails :malformed(_)
  expect parse_v1_limit("max\n", "100000\n") fails :malformed(_)
}

test "any limit reads back, in either version" (limit: Limit) {
  period = limit.period.micros()
  (v1_quota, v2_quota) = match limit.quota {
    :unlimited => ("-1", "max")
    :limited(quota) => ("{quota.micros()}", "{quota.micros()}")
  }

  expect parse_v1_limit("{v1_quota}\n", "{period}\n") == limit
  expect parse_v2_limit("{v2_quota} {period}\n") == limit
}

test "a bad quota or period is refused by name" {
  bad = each("0", "-2", "half", "9223372036854775807")
  expect parse_v2_limit("{bad} 100000") fails :malformed(BadField {
    file: "cpu.max",
    field: "quota",
  })

  expect parse_v2_limit("max {bad}") fails :malformed(BadField { file: "cpu.max", field: "period" })
  expect parse_v1_limit(bad, "100000") fails :malformed(BadField {
    file: "cpu.cfs_quota_us",
    field: "quota",
  })

  expect parse_v1_limit("-1", bad) fails :malformed(BadField {
    file: "cpu.cfs_period_us",
    field: "period",
  })
}

expect parse_v2_limit(each("", "max", "max 100000 7")) fails :malformed(_)
