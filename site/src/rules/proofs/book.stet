// A lemma for `Book.take_in`.
part of book

// If a book lists every harvest's planting, then one that it doesn't list has borne none of them.
proof fn has_borne_none(book: Book, pending: [PendingHarvest], planting: Planting) {
  require book.has_every(pending) and not book.has(planting) and not planting.trees.is_empty()
  claim borne_by(pending, planting).is_empty()

  prove every one in pending { not one.planting.is_same_as(planting) }
}
