// How long the saved round's files are waited for.

// A move that's unsaved for this long brings the warning.
pub const before_warning = 5s

pub const between_tries = 2s

// The tab that has the lock may have been frozen.
pub const for_lock = 5s

pub const for_file = 5s
const for_slow_disk = 2m

// This card has already had its time, and a new round's first stroke is waiting.
const for_last_try = 1s

// A stroke mustn't be held up by a file that the round can do without.
pub const for_spare_file = 500ms

// This gives a passing failure of that file time to pass.
pub const before_second_try = 4s

// It's `long` for a disk that has proved to be slow, and `last_try` if a new round is waiting.
pub type Patience = usual | long | last_try

pub table for_card(patience: Patience, was_withheld: Bool) -> Duration {
  :long     | _    => for_slow_disk
  :last_try | true => for_last_try
  _         | _    => for_file
}
