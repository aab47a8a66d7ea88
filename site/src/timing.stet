// Keeps the beats evenly spaced, though the browser's timers are late and it sometimes stalls.
import ./ride

pub const tick_length = Duration.from_ms(ride.tick_ms)

// After a longer stall than this, the music carries on late and doesn't rush to catch up.
const longest_catch_up = 200ms

// Beats are heard this late, which leaves room for a timer that's late too.
const usual_delay = 100ms

// A beat can be decided a tick and a catch-up after it began. Those that follow it have to be
// allowed that much more delay, or the next would be rushed. The rest is for a coarse audio clock.
const longest_delay = usual_delay + tick_length + longest_catch_up + 50ms

// How much later all the ticks to come will be, when one has come this late.
pub fn time_lost(lateness: Duration) -> Duration {
  if lateness > longest_catch_up { lateness } else { 0ms }
}

// An offset turns a beat's time into the audio clock's, in seconds. It's kept until the two clocks
// part, as they do after a pause or a stall.
pub fn offset_for(offset: F64, time: F64, now: F64) -> F64 {
  latest = now + seconds(longest_delay)

  // An audio clock that runs slow creeps past the limit, and only that much is made up at a time.
  if now < time + offset < latest + seconds(tick_length) { return min(offset, latest - time) }
  now + seconds(usual_delay) - time
}

fn seconds(length: Duration) -> F64 { F64(length.ms()) / 1000.0 }
