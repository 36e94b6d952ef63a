// The collection's records. They're only ever added, so a correction is a later record.
part catalog/lookups, catalog/adding, catalog/batches, catalog/loops, catalog/days
part terms, proofs/new_catalog, proofs/past, proofs/loops, proofs/batches

import time { Date }
import server/store
import ./labels { Name, SpecimenId }

pub type Note = Text where it.char_count() <= 1_000

// When a record took effect, who entered it, and why.
pub data Stamp {
  date: Date,
  recorded_by: Text,
  note: Note,
  entered: Date? = none,  // The day on which its batch was saved, if it came in one.

  // The catalog's `last_batch` as it was entered. So it's n or more just if the record came in
  // batch n or after it.
  last_batch: Int = 0,
}

pub data Identification { name: Name, stamp: Stamp }

// Makes a name a synonym of `senior`. With none, it reverses the ruling before it.
pub data Ruling { senior: Name?, stamp: Stamp }

// It's late if a batch gave it to a name that was already on record.
pub data Holotype { specimen: SpecimenId, stamp: Stamp, is_late: Bool = false }

pub type Identifications = store.Table<(SpecimenId, Int), Identification>
pub type Rulings = store.Table<(Name, Int), Ruling>

pub type Catalog {
  // The earliest date of any record that mentions each name.
  pub readonly names: store.Table<Name, Date> = store.Table(),

  // A specimen's identifications and a name's rulings are numbered from 0, as they're entered. The
  // rulings are also oldest first, but the identifications needn't be. Each is a row of its own, so
  // that saving one doesn't write the earlier ones again.
  pub readonly identifications: Identifications = store.Table(),
  pub readonly rulings: Rulings = store.Table(),
  pub readonly holotypes: store.Table<Name, Holotype> = store.Table(),

  // No record is for a later day. Once the catalog is live, only a batch can add one for an earlier
  // day.
  pub readonly first_open_day: Date = Date { year: 0, month: 1, day: 1 },

  // Until the catalog is live, its earlier history is being entered, and it answers no citations.
  pub readonly is_live: Bool = false,

  // Batches have rising numbers, since dates can't order those of one day. Any that were saved
  // before there were numbers count as 0.
  //
  // The server raises this to 1 as it first starts, so it's 1 before any batch, and the first batch
  // is 2. `shut_out_older_builds` in main.stet depends on that: a build that lacks this field
  // refuses the data only once the field has left its default.
  pub readonly last_batch: Int = 0,
}

pub Catalog is store.Tables

pub fn Catalog.new() -> Catalog { Catalog {} }

pub type Refusal =
  | date_closed
  | ruled_later
  | date_needed
  | undated_in_batch
  | future_date
  | not_live
  | already_on_record
  | unknown_name
  | unknown_specimen
  | already_a_synonym
  | not_a_synonym
  | synonym_loop
  | has_a_holotype
