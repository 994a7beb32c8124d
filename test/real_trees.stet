// Watches trees on a real disk, for their links, their depth, their size and a long run.

import cpustat { Entry, Watcher }
import file_details
import grants
import io
import ./helpers/checks { check }

fn write_stat(folder: Path, periods: Int, throttled: Int) {
  text = "nr_periods {periods}\nnr_throttled {throttled}\nthrottled_usec 0\n"
  io.remove("{folder}/cpu.stat", durable: false)
  file_details.append("{folder}/cpu.stat", text, 0o644)
}

fn write_group(folder: Path, quota: Str = "max") {
  file_details.make_folder(folder, 0o755, durable: false)
  file_details.append("{folder}/cpu.max", "{quota} 100000\n", 0o644)
  write_stat(folder, periods: 0, throttled: 0)
}

fn names(entries: [Entry]) -> List<Text> { entries.map(entry => entry.name) }

fn are_gone(entries: [Entry]) -> Bool { entries.all(entry => entry.outcome == :failure(:gone)) }

// It watches through a link, since /sys/fs/cgroup/cpu often is one.
fn check_links(temp: Path) {
  for name in ["top", "outside"] { write_group("{temp}/{name}") }
  for name in ["a b", `system-x\x2dy.slice`] { write_group("{temp}/top/{name}") }
  file_details.make_symlink("top", "{temp}/link")
  file_details.make_symlink("a b", "{temp}/top/inner")
  file_details.make_symlink(".", "{temp}/top/loop")
  file_details.make_symlink("../outside", "{temp}/top/outer")

  top = grants.readable("{temp}/link")
  var watcher = Watcher.new()
  first = watcher.poll(top)
  check(names(first) == [".", "a b", `system-x\x2dy.slice`], "links aren't groups")
  check(first.all(entry => entry.outcome is :report(_)), "the groups beside links are read")

  io.remove_tree("{temp}/top", durable: false)
  last = watcher.poll(top)
  check(names(last) == names(first) and are_gone(last), "a deleted tree's groups are gone")
  after = watcher.poll(top)
  check(names(after) == ["."] and are_gone(after), "only a deleted top is reported again")
}

fn check_depth(top: Path) {
  write_group(top, quota: "50000")
  var folder = top
  for _ in 0..300 {
    folder = "{folder}/g"
    write_group(folder)
  }

  var watcher = Watcher.new()
  entries = watcher.poll(grants.readable(top))
  check(entries.size == 301, "groups are found at any depth")
  check(
    entries.all(entry => entry.effective_quota is :limited(found) and found.name == "."),
    "the top's quota holds at any depth",
  )
}

fn check_size(top: Path) {
  write_group(top)
  for team in 0..100 {
    write_group("{top}/t{team}", quota: "50000")
    for job in 0..99 { write_group("{top}/t{team}/j{job}") }
  }

  var watcher = Watcher.new()
  check(watcher.poll(grants.readable(top)).size == 10_001, "a large tree is found")
  write_stat("{top}/t7", periods: 10, throttled: 9)
  io.remove_tree("{top}/t8", durable: false)

  entries = watcher.poll(grants.readable(top))
  check(entries.size == 10_001 and entries[0].name == "t7", "its worst group comes first")
  check(entries.count(entry => entry.most_throttled_above is not none) == 99, "its jobs name it")
  check(are_gone(entries[9901..]), "its deleted groups come last")
  check(watcher.poll(grants.readable(top)).size == 9901, "its deleted groups are forgotten")
}

// The top runs one more period before each poll than before the last, so no two windows are alike.
fn check_largest_window(top: Path) {
  write_group(top)
  for job in 0..9 { write_group("{top}/j{job}") }
  var watcher = Watcher.new(window: 1000), runs = List<Int>()
  _ = watcher.poll(grants.readable(top))
  for run in 1..=2500 {
    runs.push(run)
    write_stat(top, periods: runs.sum(), throttled: runs.size)
    last = runs.last_items(1000)
    for entry in watcher.poll(grants.readable(top)) {
      expected = if entry.name == "." { (last.sum(), last.size) } else { (0, 0) }
      check(
        entry.outcome is :report(report)
          and report.long_delta is some(long)
          and long.polls == last.size
          and (long.delta.periods, long.delta.throttled_periods) == expected,
        "a long delta covers the last 1,000 polls",
      )
    }
  }
}

fn main() {
  io.with_temp_folder(temp => {
    check_links(temp)
    check_depth("{temp}/deep")
    check_size("{temp}/large")
    check_largest_window("{temp}/long")
  })
}
