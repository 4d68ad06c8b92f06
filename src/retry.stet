// When a notice whose command failed is tried again. This isn't saved, so each start tries at once.
import backoff
import ./notice { Notice }

const first_delay = 10s
const longest_delay = 10m

data Failure { notice: Notice, reason: Text, times: Int, retry_at: MonotonicTime }

pub type Retry { latest: Failure? = none }

pub fn Retry.new() -> Retry { Retry {} }

// Returns the notice to try now, which is only ever the oldest.
pub fn Retry.due(edit self, waiting: [Notice], now: MonotonicTime) -> Notice? {
  if @latest?.notice != waiting.first() { @latest = none }
  if @latest is some(failure) and now < failure.retry_at { none } else { copy waiting.first() }
}

// Takes note that the notice that was due has failed. Returns false if it's for the same reason as
// the last time.
pub fn Retry.put_off(edit self, notice: Notice, reason: Str, now: MonotonicTime) -> Bool {
  is_news = @latest?.reason != reason
  times = (@latest?.times else 0) + 1
  retry_at = now + backoff.delay_after(times, first_delay, longest_delay)
  @latest = Failure { notice, reason, times, retry_at }
  is_news
}
