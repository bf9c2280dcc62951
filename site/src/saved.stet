// The player's diary, which is kept in their browser.
import storage
import ./rules/diary { Diary, Entry, Go }

// A go is saved in the middle of a tune, when the usual notice of a failure would cover the bell.
live slot = storage.slot(
  "diary",
  Diary {},
  from_text: diary.from_text,
  to_text: diary.to_text,
  shows_notice: false,
)

pub live results = @slot.value
pub live has_failed = @slot.has_failed

pub fn record(entry: Entry, go: Go) -> Go { @slot.change(it => it.record(entry, go)) }
