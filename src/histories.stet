// The routes that show all that has been recorded about one subject.
import error
import json { Json }
import time { Date }
import server/http { Request, SignedIn }
import server/verbs { Verbs }
import ./catalog { Stamp }
import ./labels { Name, SpecimenId }
import ./state { database }

pub fn add_routes(edit router: http.Router<Text>) {
  router.read("GET /specimens/:number*", show_specimen)
  router.read("GET /specimens", find_specimen)
  router.read("GET /names/:name", show_name)
}

data IdentificationView { name: Name, date: Date, recorded_by: Text, note: Text, entered: Date? }
data SpecimenView is Json { specimen: SpecimenId, identifications: List<IdentificationView> }

fn show_specimen(_: SignedIn<Text>, request: Request, number: http.WithSlashes) -> SpecimenView {
  specimen_history(request, error.found(SpecimenId.read(number.text)))
}

data WantedSpecimen is http.Query { number: SpecimenId }

// A path can't hold a number such as "A/../B", even with its slashes escaped.
fn find_specimen(_: SignedIn<Text>, request: Request, wanted: WantedSpecimen) -> SpecimenView {
  specimen_history(request, wanted.number)
}

fn specimen_history(request: Request, specimen: SpecimenId) -> SpecimenView {
  database.read(request, state => {
    var identifications = state.catalog.identifications.all().under(specimen).values().map(it => {
      Stamp { date, recorded_by, note, entered, .. } = it.stamp
      IdentificationView { name: it.name, date, recorded_by, note, entered }
    })

    if identifications.is_empty() { fail error.not_found() }

    // The sort is stable, so a day's identifications stay in the order that they were entered.
    identifications.sort_by(it => it.date)
    SpecimenView { specimen, identifications }
  })
}

// `entered` is left out unless it has a date, and is never null.
data RulingView { synonym_of: Name?, date: Date, recorded_by: Text, note: Text, entered: Date?? }
RulingView is Json { writes_null = true }

data HolotypeView {
  specimen: SpecimenId,
  date: Date,
  recorded_by: Text,
  note: Text,
  entered: Date?,
}

data NameView { name: Name, since: Date, holotype: HolotypeView?, rulings: List<RulingView> }
NameView is Json { writes_null = true }

fn show_name(_: SignedIn<Text>, request: Request, name: Name) -> NameView {
  database.read(request, state => {
    since = error.found(state.catalog.names.get(name))
    rulings = state.catalog.rulings.all().under(name).values().map(it => {
      Stamp { date, recorded_by, note, entered, .. } = it.stamp
      RulingView {
        synonym_of: it.senior,
        date,
        recorded_by,
        note,
        entered: entered.map(day => some(day)),
      }
    })

    holotype = state.catalog.holotypes.get(name).map(it => {
      Stamp { date, recorded_by, note, entered, .. } = it.stamp
      HolotypeView { specimen: it.specimen, date, recorded_by, note, entered }
    })

    NameView { name, since, holotype, rulings }
  })
}
