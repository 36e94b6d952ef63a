// The routes that show all that has been recorded about one subject.
import error
import json { Json }
import time { Date }
import server/http { Request, SignedIn }
import server/verbs { Verbs }
import ./catalog { Stamp }
import ./labels { Name, SpecimenId }
import ./state { database }

pub fn add_routes(edit router: http.Router<Text>) {
  router.read("GET /specimens/:number*", show_specimen)
}

data IdentificationView { name: Name, date: Date, recorded_by: Text, note: Text }
data SpecimenView is Json { specimen: SpecimenId, identifications: List<IdentificationView> }

fn show_specimen(_: SignedIn<Text>, request: Request, number: http.WithSlashes) -> SpecimenView {
  specimen = error.found(SpecimenId.read(number.text))
  database.read(request, state => {
    identifications = error.found(state.catalog.specimens.get(specimen)).map(it => {
      Stamp { date, recorded_by, note } = it.stamp
      IdentificationView { name: it.name, date, recorded_by, note }
    })

    SpecimenView { specimen, identifications }
  })
}
