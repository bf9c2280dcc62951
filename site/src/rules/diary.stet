// The tunes that the player has finished.
import json { Json, RawJson }
import ./attempt { Stars }
import ./levels { Level }

// A level is passed with this many stars.
pub const pass_mark = 2

pub data Entry { level: Level, seed: Int, stars: Stars }
Entry is Json

// An entry that can't be read counts for nothing. It's saved again in its place in the list, for a
// page that can read it.
pub data Unreadable { place: Int, written: RawJson }

pub data Diary { entries: List<Entry> = [], unreadable: List<Unreadable> = [] }
Diary is Json { skip unreadable }

data RawDiary { entries: List<RawJson> }
RawDiary is Json

// Returns none if the text has no readable list of entries. Trying it whole first keeps Diary a
// saved type, so that the compiler refuses a change that would make today's entries unreadable.
pub fn from_text(text: Str) -> Diary? {
  json.decode_saved<Diary>(text) catch _ { return read_entry_by_entry(text) }
}

fn read_entry_by_entry(text: Str) -> Diary? {
  saved = try json.try_decode<RawDiary>(text)
  var diary = Diary {}
  for place, written in saved.entries {
    if json.try_decode<Entry>(written.text()) is some(entry) {
      diary.entries.push(entry)
    } else {
      diary.unreadable.push(Unreadable { place, written })
    }
  }

  diary
}

pub fn to_text(diary: Diary) -> Text {
  var entries = diary.entries.map(entry => json.encode_raw(entry))
  for kept in diary.unreadable { entries.insert(kept.place, kept.written) }
  json.encode(RawDiary { entries })
}

// Once its score has been seen, a tune is only practice, so this returns false and changes nothing.
pub fn Diary.record(edit self, entry: Entry) -> Bool {
  claim result
    == every known in old @entries { known.level != entry.level or known.seed != entry.seed }
  claim @entries == if result { old @entries + [entry] } else { old @entries }
  claim identical(@unreadable, old @unreadable)

  if @entries.any(known => known.level == entry.level and known.seed == entry.seed) { return false }
  @entries.push(entry)
  true
}

pub fn Diary.best(self, level: Level) -> Stars {
  claim every entry in @entries {
    if entry.level == level { entry.stars <= result }
  }

  claim result == 0 or any entry in @entries { entry.level == level and entry.stars == result }

  @entries.filter(entry => entry.level == level).map(entry => entry.stars).max() else 0
}

// The level after the hardest one that has been passed.
pub fn Diary.suggested_level(self) -> Level {
  passed = Level.all.last_where(level => @best(level) >= pass_mark) else return :rehearsal
  passed.next() else passed
}
