// What came of reading one font file.
import io
import ./offer { Entry }
import ./short_name

// `number` is different for each reading. Without a `stat`, the file couldn't be read, and is tried
// again at each scan.
pub data Reading { number: Int, stat: io.Stat?, outcome: Outcome }
pub type Outcome = parsed(Frozen<Entry>) | unusable(reason: Text)

// `history` has the outcome of each reading in a folder so far.
pub spec fn is_recorded(reading: Reading, history: [Outcome]) -> Bool {
  1 <= reading.number <= history.size and identical(history[reading.number - 1], reading.outcome)
}

pub spec fn Outcome.is_font(self, key: Text, entry: Frozen<Entry>) -> Bool {
  self is :parsed(own) and own.key == key and identical(own, entry)
}

pub spec fn Outcome.has_key(self, key: Text) -> Bool { self is :parsed(own) and own.key == key }

pub spec fn Outcome.is_from(self, name: Str) -> Bool {
  if self is :parsed(own) { own.file_name == name }
}

pub spec fn Reading.has_short_name(self, name: Text, key: Text) -> Bool {
  @outcome is :parsed(_) and short_name.key_of(name) == key
}
