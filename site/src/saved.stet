// The player's diary, which is kept in their browser.
import storage
import ./rules/diary { Diary, Entry }

live slot = storage.slot("diary", Diary {}, from_text: diary.from_text, to_text: diary.to_text)

pub live results = @slot.value

pub fn record(entry: Entry) -> Bool { @slot.change(it => it.record(entry)) }
