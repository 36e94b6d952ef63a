// The collection's records. They're only ever added, so a correction is a later record.
import time { Date }
import server/store
import ./labels { Name, SpecimenId }

pub type Note = Text where it.char_count() <= 1_000

// When a record took effect, who entered it, and why.
pub data Stamp { date: Date, recorded_by: Text, note: Note }

pub data Identification { name: Name, stamp: Stamp }

pub type Catalog {
  // Each specimen's identifications, oldest first.
  pub readonly specimens: store.Table<SpecimenId, List<Identification>> = store.Table(),

  // No record can be added for an earlier day, and none has been added for a later one.
  pub readonly first_open_day: Date = Date { year: 0, month: 1, day: 1 },
}

pub Catalog is store.Tables

pub fn Catalog.new() -> Catalog { Catalog {} }

pub type Refusal = date_closed

// ## Adding records

pub fn Catalog.identify(edit self, specimen: SpecimenId, name: Name, stamp: Stamp) {
  @check_open(stamp.date)
  @specimens.put(specimen, (@specimens.get(specimen) else []) + [Identification { name, stamp }])
  @first_open_day = stamp.date
}

fn Catalog.check_open(self, date: Date) {
  if date < @first_open_day { fail Refusal.date_closed }
}
