// The player's diary and their choice of timing, which are kept in their browser.
import storage
import ./rules/attempt { Timing }
import ./rules/diary { Diary, Entry, Go }

// A go is saved in the middle of a tune, when the usual notice of a failure would cover the bell.
live slot = storage.slot(
  "diary",
  Diary {},
  from_text: diary.from_text,
  to_text: diary.to_text,
  shows_notice: false,
)

pub live results = @slot.value
pub live has_failed = @slot.has_failed

pub fn record(entry: Entry, go: Go) -> Go { @slot.change(it => it.record(entry, go)) }

// If this can't be saved it still holds until a reload, so there's no need for a notice.
live is_relaxed = storage.slot("relaxed", false, shows_notice: false)

pub live timing: Timing = if @is_relaxed.value { :relaxed } else { :strict }

pub fn set_timing(chosen: Timing) { @is_relaxed.set(chosen == :relaxed) }
