// Sums up the readings that count in one interval, by channel.
import sorted { SortedMap }
import ./numbers { Summary }
import ./units { Word }

type Channel { numbers: Summary? = none, words: Map<Word, Int> = Map() }

pub type Tally { channels: SortedMap<Word, Channel> }

pub fn Tally.new() -> Tally { Tally { channels: SortedMap() } }

pub fn Tally.add(edit self, name: Word, value: Word) {
  edit channel = @channels.get_or_insert(name, Channel {})
  number = numbers.parse(value) else return channel.words.increment(value)
  if edit channel.numbers is some(summary) {
    summary.add(number)
  } else {
    channel.numbers = Summary(number)
  }
}

// Calls `visit` with each row, after `prefix`, and with none for each step that makes no row.
pub fn Tally.list<E>(take self, prefix: Str, visit: fn(Text?) fails E) {
  while @channels.pop_first() is some(entry) {
    (name, channel) = (entry.key, entry.value)
    if channel.numbers is some(summary) {
      figures = [summary.least, summary.mean(), summary.greatest].map(it => numbers.text(it))
      visit("{prefix} NUMBERS {name} {summary.count} {figures.join(" ")}\n")
    }

    // There may be millions of words, and sorting them in one step would hold up the sensors.
    var ranked = Heap<(Word, Int)>()
    for word, count in channel.words {
      ranked.push((word, count), ranks_before)
      visit(none)
    }

    while ranked.pop(ranks_before) is some((word, count)) {
      visit("{prefix} WORD {name} {count} {word}\n")
    }
  }
}

// The commonest word comes first, with ties in byte order.
fn ranks_before(a: (Word, Int), b: (Word, Int)) -> Bool { a.1 > b.1 or (a.1 == b.1 and a.0 < b.0) }
