// The rules count time in ticks, and players are told it in seconds.

pub type Pace = Int where 1 <= it <= 100  // ticks a second

pub const usual_pace: Pace = 4

// Rounds down, so that nobody is promised time that they don't have.
pub fn in_seconds(ticks: Int, pace: Pace) -> Text { "{ticks / pace}s" }

expect in_seconds(7, 4) == "1s"
