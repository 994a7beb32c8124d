// Follows one group from poll to poll.

part of cpustat

// Remembers a group's last snapshot. Use one for each group.
pub type Tracker {
  previous: Snapshot? = none,

  // What failed polls have seen since then. The next snapshot may not show it, since an inode can
  // be reused, and new counters can pass the old ones.
  was_gone: Bool = false,
  lost_controller: Bool = false,
}

pub data Report { snapshot: Snapshot, change: Change }

pub fn Tracker.new() -> Tracker uses nothing {
  claim result.previous is none

  Tracker {}
}

// Reads the group, and reports what has changed since the last poll that succeeded.
pub fn Tracker.poll(edit self, folder: grants.Readable) -> Report fails ReadError uses files.read {
  claim never uses files except [read_snapshot]
  claim before read_snapshot(handle) { identical(handle, folder) }
  claim read_snapshot.calls.size == 1
  claim succeeds == (read_snapshot returned _)
  claim if fails error { read_snapshot failed error }

  claim if succeeds {
    last read_snapshot returned snapshot
      and result.snapshot == snapshot
      and result.change == (old self).change_to(snapshot)
      and self == Tracker { previous: snapshot }
  } else {
    @previous == old @previous
      and @was_gone == (old @was_gone or read_snapshot failed :gone)
      and @lost_controller == (old @lost_controller or read_snapshot failed :no_controller)
  }

  // An agent never gets a delta that spans two groups, or a break that a poll has seen.
  claim if succeeds and result.change is :delta(_) {
    old @previous is some(earlier)
      and earlier.identity == result.snapshot.identity
      and not (old @was_gone or old @lost_controller)
  }

  snapshot = read_snapshot(folder) catch error {
    match error {
      :gone => @was_gone = true
      :no_controller => @lost_controller = true
      :malformed(_) | :unreadable(_) => {}
    }

    fail error
  }

  change = @change_to(snapshot)
  self = Tracker { previous: snapshot }
  Report { snapshot, change }
}

fn Tracker.change_to(self, snapshot: Snapshot) -> Change {
  claim match @previous {
    none => result == :baseline(:first)
    some(earlier) => if @was_gone or snapshot.identity != earlier.identity {
      result == :baseline(:recreated)
    } else if @lost_controller {
      result == :baseline(:counter_reset)
    } else {
      is_change_between(earlier, snapshot, result)
    }
  }

  previous = @previous else return :baseline(:first)
  if @was_gone { return :baseline(:recreated) }
  if @lost_controller and snapshot.identity == previous.identity {
    return :baseline(:counter_reset)
  }

  compare(previous, snapshot)
}
