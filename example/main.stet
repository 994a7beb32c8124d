import cpustat
import grants
import io

// Writes the two files that the kernel would keep for a group with half a processor.
fn write_group(folder: Path, periods: Int, throttled: Int) {
  counts = "nr_periods {periods}\nnr_throttled {throttled}\n"
  io.save("{folder}/cpu.max", "50000 100000\n")
  io.save("{folder}/cpu.stat", "{counts}throttled_usec {throttled * 20_000}\n")
}

fn print_poll(edit tracker: cpustat.Tracker, folder: Path) {
  report = tracker.poll(grants.readable(folder))
  Console.print(match report.change {
    :baseline(reason) => "new baseline: {reason.name}"
    :delta(delta) => "throttle ratio {delta.throttle_ratio()}, for {delta.throttled_time}"
  })
}

fn main() {
  io.with_temp_folder(folder => {
    var tracker = cpustat.Tracker.new()

    // These are the group's totals at each poll. They're reset before the third.
    for (periods, throttled) in [(100, 10), (200, 90), (20, 0), (120, 5)] {
      write_group(folder, periods, throttled)
      print_poll(edit tracker, folder)
    }
  })
}
