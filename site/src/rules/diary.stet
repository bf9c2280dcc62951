// The tunes that the player has finished.
import json { Json }
import ./attempt { Stars }
import ./levels { Level }

// A level is passed with this many stars.
pub const pass_mark = 2

pub data Entry { level: Level, seed: Int, stars: Stars }
Entry is Json

pub data Diary { entries: List<Entry> = [] }
Diary is Json

// Once its score has been seen, a tune is only practice, so this returns false and changes nothing.
pub fn Diary.record(edit self, entry: Entry) -> Bool {
  claim result
    == every known in old @entries { known.level != entry.level or known.seed != entry.seed }
  claim @entries == if result { old @entries + [entry] } else { old @entries }

  if @entries.any(known => known.level == entry.level and known.seed == entry.seed) { return false }
  @entries.push(entry)
  true
}

pub fn Diary.best(self, level: Level) -> Stars {
  claim every entry in @entries {
    if entry.level == level { entry.stars <= result }
  }

  claim result == 0 or any entry in @entries { entry.level == level and entry.stars == result }

  @entries.filter(entry => entry.level == level).map(entry => entry.stars).max() else 0
}

// The level after the hardest one that has been passed.
pub fn Diary.suggested_level(self) -> Level {
  passed = Level.all.last_where(level => @best(level) >= pass_mark) else return :rehearsal
  passed.next() else passed
}
