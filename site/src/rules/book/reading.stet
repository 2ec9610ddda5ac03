// Reading a saved book, which may be damaged.
part of book

// A saved book, before its entries have been read.
data Unread { entries: List<json.RawJson>, last_number: u32, receipts: List<Text> = [] }
Unread is Json

// Each entry is read by itself, so that a bad one doesn't take the others with it.
pub fn Book.read(text: Str) -> Book? {
  saved = try json.try_decode<Unread>(text)
  var book = Book { last_number: saved.last_number, receipts: saved.receipts }
  for unread in saved.entries {
    if json.try_decode<Entry>(unread.text()) is some(entry)
        and entry.could_be_true()
        and book.has_place_for(entry) {
      book.entries.push(entry)
    } else {
      book.has_gaps = true
    }
  }

  book
}

fn Entry.could_be_true(self) -> Bool {
  @harvests.all(apples => apples <= @planting.trees.size * blossoms_per_tree)
}
