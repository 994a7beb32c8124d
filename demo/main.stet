// A small agent. It polls the groups whose folders it's given, and prints how each is throttled.

import cli
import cpustat { Tracker }
import grants
import tasks

// Shows which groups are being throttled by their processor quota.
data Options {
  folders: Folders,
  polls: cpustat.Count = 5,             // how many times to read each group
  interval: cpustat.PositiveTime = 1s,  // the time between polls
}

type Folders = List<cli.File> where it.size > 0

Options is cli.Cli { folders as "FOLDER" }

const alert_ratio = 0.25

fn status(edit tracker: Tracker, folder: Path) -> Text {
  report = tracker.poll(grants.readable(folder)) catch error { return "{error}" }
  quota = report.snapshot.limit.processors().map(share => "{share.to_fixed(2)} processors")
  "{quota else "unlimited"}, {describe(report.change)}"
}

fn describe(change: cpustat.Change) -> Text {
  match change {
    :baseline(reason) => "new baseline ({reason.name})"
    :delta(delta) => {
      alert = if delta.throttle_ratio() >= alert_ratio { " ALERT" } else { "" }
      periods = "{delta.throttled_periods} of {delta.periods} periods"
      "throttled in {periods}, for {delta.throttled_time}{alert}"
    }
  }
}

fn main() -> u8 {
  options = cli.read<Options>("demo") catch error { return cli.report(error) }
  var trackers = options.folders.map(_ => Tracker.new())
  for poll in 0..options.polls {
    if poll > 0 and tasks.sleep(options.interval) is not :woke { break }
    for index, folder in options.folders {
      Console.print("{folder}: {status(edit trackers[index], folder.path())}")
    }
  }

  0
}
