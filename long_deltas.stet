// Tells how much a group's counters have grown over its last few polls.

part of cpustat

// A number of polls that gave a snapshot.
pub type Window = Int where 1 <= it <= 1000

// How much the counters grew over the last `polls` polls. That's the whole window, unless the
// group's latest baseline is nearer.
pub data LongDelta { delta: Delta, polls: Window }

// The counters of a group's latest snapshots, oldest first. None is from before its latest
// baseline.
type History {
  window: Window,
  counters: Deque<Counters> = Deque(),

  // Those of every snapshot from that baseline on. Only claims read this, and it takes no memory.
  since_baseline: ProofOnly<List<Counters>> = proof_only([]),
}
  // However long an agent runs, only the last window of them is kept.
  claim @counters.size == min(@since_baseline.size, @window)
  claim every i in 0..@counters.size {
    @counters[i] == @since_baseline[@since_baseline.size - @counters.size + i]
  }

  claim every i in 0..@counters.size {
    every j in 0..i { can_grow_to(@counters[j], @counters[i]) }
  }

// Adds a snapshot's counters, and returns their growth since the oldest that were kept.
fn History.add(edit self, latest: Counters) -> LongDelta? {
  proved require if @counters.last() is some(last) { can_grow_to(last, latest) }

  claim @window == old @window and @since_baseline == old @since_baseline + [latest]
  claim is_long_delta(result, @since_baseline, @window)

  long_delta = @counters.first().map(oldest => {
    LongDelta { delta: latest.growth_since(oldest), polls: @counters.size }
  })

  if @counters.size == @window { @counters.pop_front() }
  @counters.push_back(latest)
  @since_baseline = proof_only(@since_baseline + [latest])
  long_delta
}

// Whether this is the right long delta for the last of these snapshots, whose first is a baseline.
spec fn is_long_delta(found: LongDelta?, snapshots: [Counters], window: Int) -> Bool {
  polls = snapshots.size - 1
  long = found else return polls == 0
  long.polls == min(polls, window)
    and is_growth(long.delta, snapshots[polls - long.polls], snapshots[polls])
}
