// `State.rules` proves that every change keeps the catalog's invariants. This proves that they hold
// to begin with.
part of catalog

pub proof fn new_catalog_meets_every_invariant() {
  claim Catalog().is_sound()
  claim Catalog().knows_its_names()
  claim Catalog().knows_its_batches()
  claim Catalog().has_no_gaps()
  claim Catalog().has_nothing_later()

  prove every name: Name, date: Date { ends(Catalog().rulings, name, date) }
}
