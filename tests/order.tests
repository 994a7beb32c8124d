// Checks the order of a poll's entries.

import cpustat { FakeGroup, Watcher }
import system
import ./helpers/trees { create_all, poll, summaries }

with cpustat

test "deltas go by ratio, then time throttled, then name, ahead of baselines and failures" {
  var groups = create_all(["a", "b", "c", "d", "e", "f", "g", "h", "i"]), watcher = Watcher.new()
  _ = poll(edit watcher)
  groups["a"].delete()
  groups["b"].recreate()
  groups["d"].run(periods: 9, throttled_time: 1us)
  groups["e"].run(periods: 1000, throttled_periods: 100, throttled_time: 1h)
  groups["f"].run(periods: 6, throttled_periods: 2, throttled_time: 1s)
  groups["g"].run(periods: 3, throttled_periods: 1, throttled_time: 1s)
  groups["h"].run(periods: 3, throttled_periods: 1, throttled_time: 2s)
  groups["i"].run(periods: 1, throttled_periods: 1)
  _ = FakeGroup.create("/tree/A")
  lines = summaries(edit watcher)
  expect lines[..7] == ["i: 1/1", "h: 1/3", "f: 2/6", "g: 1/3", "e: 100/1000", "d: 0/9", "c: 0/0"]
  expect lines[7..] == ["A: first", "b: recreated", ".: no_controller", "a: gone"]
}

test "ratios are compared exactly" {
  var groups = create_all(["a", "b"]), watcher = Watcher.new()
  _ = poll(edit watcher)
  most = Int.max_value()
  groups["a"].run(periods: most - 1, throttled_periods: most - 2, throttled_time: 1h)
  groups["b"].run(periods: most, throttled_periods: most - 1)
  expect poll(edit watcher).map(entry => entry.name) == ["b", "a", "."]
}

test "names compare byte by byte, and not folder by folder" {
  _ = create_all([".", "é", "a", "a/b", "a0", "a-b", "a b", "Z", "-.slice"])
  var watcher = Watcher.new()
  expect poll(edit watcher).map(entry => entry.name)
    == ["-.slice", ".", "Z", "a", "a b", "a-b", "a/b", "a0", "é"]
}

test "a name that isn't UTF-8 is read, and goes by its bytes" {
  (low, high) = (system.decode_file_name([0x80]), system.decode_file_name([0xff]))
  _ = create_all([".", high, "é", low])
  var watcher = Watcher.new()
  expect summaries(edit watcher) == [".: first", "{low}: first", "é: first", "{high}: first"]
}
