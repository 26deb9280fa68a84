import ./handed { Handed }

// Every record since the log began. Its summary leaves nothing out, so that the rules can be
// checked just as they are with no checkpoint.
pub data History { records: List<List<u8>> = [], summarized: Size = 0 }

pub fn History.of(handed: Handed) -> History {
  var history = History {}
  if handed.summary is some(summary) { history.restore(summary, handed.count) }
  history.records.extend(handed.records)
  history
}

pub fn History.restore(edit self, summary: [u8], count: Size) {
  var rest = summary
  while rest.le16(0) is some(size) {
    @records.push(rest[2..2 + size])
    rest = rest[2 + size..]
  }

  expect @records.size == count
  @summarized = count
}

pub fn History.replay(edit self, record: [u8]) { @records.push(record) }

pub fn History.summary(self) -> List<u8> {
  @records.flat_map(record => concat([u16(record.size).le_bytes(), record]))
}

pub fn History.skip_to(edit self, summary: [u8], count: Size) {
  seen = @records.take()
  @restore(summary, count)
  expect count > seen.size and @records[..seen.size] == seen[..]
}

pub fn History.show(edit self, record: [u8], number: Size) {
  expect number == @records.size
  @replay(record)
}
