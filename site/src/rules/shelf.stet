// The library as it's stored. If it can't be read whole, each entry is read by itself, so that a
// damaged one neither hides the others nor is lost.
import json { Json, RawJson }
import ./rhythm { Rhythm }

// Other files can't change `unreadable`, so nothing that they do to the rhythms can erase one.
pub type Shelf { pub rhythms: List<Rhythm> = [], pub readonly unreadable: List<RawJson> = [] }

pub Shelf is Json {
  is_saved = true
  skip unreadable
}

pub fn Shelf.new() -> Shelf { Shelf {} }

// Both kinds are stored in one list, where another version of the page may be able to read them
// all.
data Entries { rhythms: List<RawJson> = [] }
Entries is Json

pub fn parse(text: Str) -> Shelf? {
  if json.try_decode<Shelf>(text) is some(whole) { return whole }
  var shelf = Shelf()
  for entry in (try json.try_decode<Entries>(text)).rhythms {
    match json.try_decode<Rhythm>(entry.text()) {
      some(rhythm) => shelf.rhythms.push(rhythm)
      none => shelf.unreadable.push(entry)
    }
  }

  shelf
}

pub fn write(shelf: Shelf) -> Text {
  json.encode(Entries { rhythms: shelf.rhythms.map(it => json.encode_raw(it)) + shelf.unreadable })
}

test "rhythms read back as they were written" (rhythms: List<Rhythm>) {
  expect parse(write(Shelf { rhythms }))?.rhythms == rhythms
}
