// The time that one office has lost on one day, and the obstacles that it's charged to.
import server/store
import ./nairobi { MinuteOfDay }

pub const ms_per_minute = 60_000

pub type DayLoss {
  pub readonly minutes: MinuteOfDay = 0,
  pub readonly charged_ms: Map<Text, u32> = Map(),  // by obstacle
  pub readonly counted_until: MinuteOfDay = 0,
}
  // No more is lost than the time that has passed.
  claim @minutes <= @counted_until

  // The charges add up to exactly what was lost.
  claim @charged_ms.values().sum() == @minutes * ms_per_minute

pub DayLoss is store.Row

pub fn DayLoss.new() -> DayLoss { DayLoss {} }

// Counts the minutes from `from` up to `to` as lost, and shares them among the obstacles. Minutes
// that have been passed already are left out, since they come round again if the clock is set back.
pub fn DayLoss.add(edit self, from: MinuteOfDay, to: MinuteOfDay, obstacles: [Text]) {
  require from < to and obstacles.size > 0

  // Each new minute is counted once, however many obstacles there are, and is never new again.
  claim @minutes == old @minutes + max(0, to - max(from, old @counted_until))
  claim @counted_until == max(to, old @counted_until)

  // No other obstacle's charge changes.
  claim every other: Text {
    obstacles.has(other) or @charged_ms.get(other) == (old @charged_ms).get(other)
  }

  if to <= @counted_until { return }
  new_minutes = to - max(from, @counted_until)

  share_out(edit @charged_ms, new_minutes, obstacles)
  @minutes += new_minutes
  @counted_until = to
}

// It's each minute that's split, so the shares don't depend on how the minutes were batched.
fn share_out(edit charged_ms: Map<Text, u32>, minutes: MinuteOfDay, obstacles: [Text]) {
  require obstacles.size > 0
  claim charged_ms.values().sum() == (old charged_ms).values().sum() + minutes * ms_per_minute
  claim every other: Text {
    obstacles.has(other) or charged_ms.get(other) == (old charged_ms).get(other)
  }

  share = ms_per_minute / obstacles.size
  left_over = ms_per_minute % obstacles.size
  for at, obstacle in obstacles {
    invariant charged_ms.values().sum()
      == (old charged_ms).values().sum() + minutes * (at * share + min(at, left_over))

    ms_each_minute = if at < left_over { share + 1 } else { share }
    charged_ms.get_or_insert(obstacle, 0) += u32(minutes * ms_each_minute)
  }
}
