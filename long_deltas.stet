// Tells how much a group's counters have grown over its last few polls.

part of cpustat

// A number of polls that gave a snapshot.
pub type Window = Int where 1 <= it <= 1000

// How much the counters grew over the last `polls` polls. That's the whole window, unless the
// group's latest baseline is nearer.
pub data LongDelta { delta: Delta, polls: Window }

// The counters of a group's latest snapshots, oldest first. None is from before its latest
// baseline.
type History { window: Window, counters: Deque<Counters> = Deque() }

// Adds a snapshot's counters, and returns their growth since the oldest that were kept.
fn History.add(edit self, latest: Counters) -> LongDelta? {
  long_delta = @counters.first().map(oldest => {
    LongDelta { delta: latest.growth_since(oldest), polls: @counters.size }
  })

  if @counters.size == @window { @counters.pop_front() }
  @counters.push_back(latest)
  long_delta
}

fn Counters.growth_since(self, earlier: Counters) -> Delta {
  Delta {
    periods: @periods - earlier.periods,
    throttled_periods: @throttled_periods - earlier.throttled_periods,
    throttled_time: @throttled_time - earlier.throttled_time,
  }
}
