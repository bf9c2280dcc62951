// The tunes that have had their one go for stars, and the stars that each earned.
import json { Json, RawJson }
import ./attempt { Stars }
import ./levels { Level }

// A level is passed with this many stars.
pub const pass_mark = 2

pub data Entry { level: Level, seed: Int, stars: Stars }
Entry is Json

// An entry that can't be read counts for nothing. It's saved again in its place in the list, for a
// page that can read it.
pub data Unreadable { place: Int, written: RawJson }

pub data Diary { entries: List<Entry> = [], unreadable: List<Unreadable> = [] }

Diary is Json {
  is_saved = true
  skip unreadable
}

data RawDiary { entries: List<RawJson> }
RawDiary is Json

// Returns none if the text has no readable list of entries. Trying it whole first keeps Diary a
// saved type, so that the compiler refuses a change that would make today's entries unreadable.
pub fn from_text(text: Str) -> Diary? {
  saved = try json.try_decode<RawDiary>(text)
  if json.try_decode<Diary>(text) is some(whole) { return whole }
  var diary = Diary {}
  for place, written in saved.entries {
    if json.try_decode<Entry>(written.text()) is some(entry) {
      diary.entries.push(entry)
    } else {
      diary.unreadable.push(Unreadable { place, written })
    }
  }

  diary
}

pub fn to_text(diary: Diary) -> Text {
  var entries = diary.entries.map(entry => json.encode_raw(entry))
  for kept in diary.unreadable { entries.insert(kept.place, kept.written) }
  json.encode(RawDiary { entries })
}

// Any further go at a tune that's in the diary is practice.
pub fn Diary.has(self, level: Level, seed: Int) -> Bool {
  claim result == any entry in @entries { entry.level == level and entry.seed == seed }

  @entries.any(entry => entry.is_for(level, seed))
}

fn Entry.is_for(self, level: Level, seed: Int) -> Bool { @level == level and @seed == seed }

// A go is undecided until it has a counted press or is finished.
pub type Go = undecided | for_stars | practice

// A go is recorded with no stars at its first counted press, so that nothing has to be saved when
// it's abandoned. It's recorded with its stars when it's finished. Returns what the go now is.
pub fn Diary.record(edit self, entry: Entry, go: Go) -> Go {
  spec earlier =
    (old @entries).filter(known => known.level == entry.level and known.seed == entry.seed)

  // The first go to be recorded is the one for stars, and every other is practice.
  claim result == match go {
    :undecided if earlier.is_empty() => Go.for_stars
    :for_stars if earlier.all(known => known.stars == 0) => Go.for_stars
    else => Go.practice
  }

  claim if result == :for_stars { @entries.has(entry) } else { @entries == old @entries }

  // A tune goes into the diary only once.
  claim if result == :for_stars and earlier.is_empty() {
    @entries == old @entries + [entry]
  } else {
    @entries.size == old @entries.size
  }

  // Stars that were kept are never lost or changed, and no tune gets its go back.
  claim every at, known in old @entries {
    @entries[at] == known or (known.stars == 0 and earlier.has(known) and @entries[at] == entry)
  }

  claim identical(@unreadable, old @unreadable)

  is_practice = match go {
    :undecided => @has(entry.level, entry.seed)
    // If this go's first save was lost, another tab may have kept stars since.
    :for_stars => @entries.any(known => known.is_for(entry.level, entry.seed) and known.stars > 0)
    :practice => true
  }

  if is_practice { return :practice }
  if @entries.find_where(known => known.is_for(entry.level, entry.seed)) is some(at) {
    @entries[at] = entry
  } else {
    @entries.push(entry)
  }

  :for_stars
}

pub fn Diary.best(self, level: Level) -> Stars {
  claim every entry in @entries {
    if entry.level == level { entry.stars <= result }
  }

  claim result == 0 or any entry in @entries { entry.level == level and entry.stars == result }

  @entries.filter(entry => entry.level == level).map(entry => entry.stars).max() else 0
}

// The level after the hardest one that has been passed.
pub fn Diary.suggested_level(self) -> Level {
  passed = Level.all.last_where(level => @best(level) >= pass_mark) else return :rehearsal
  passed.next() else passed
}
