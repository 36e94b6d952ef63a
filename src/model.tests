// Compares the server with a model that keeps a whole snapshot for each day. The model is written
// from the spec, and calls nothing of the server's.
import server/scenarios { TestClient, day, move_clock, power_loss, start }
import ./clients

with scenarios

// With so few, random steps often make chains, loops and disputes.
type Species = alba | nigra | rubra | flava
type Pinned = first | second

type Step =
  | identify(Pinned, Species)
  | declare(Species, Species)
  | reverse_ruling(Species)
  | typify(Species, Pinned)
  | next_day
  | power_cut

type Steps = List<Step> where it.size <= 24

data Snapshot {
  known: List<Species> = [],
  identified_as: Map<Pinned, Species> = Map(),
  gives_way_to: Map<Species, Species> = Map(),
  holotypes: Map<Species, Pinned> = Map(),
}

// Returns none if the synonyms go round in a loop.
fn Snapshot.accepted(self, species: Species) -> Species? {
  var at = species
  for _ in Species.all { at = @gives_way_to.get(at) else return at }
  none
}

// Returns none if the spec refuses the step.
fn Snapshot.after(self, step: Step) -> Snapshot? {
  var next = copy self
  match step {
    :identify(specimen, species) => {
      next.identified_as[specimen] = species
      next.known.push(species)
    }
    :declare(junior, senior) => {
      if @gives_way_to.has(junior) { return none }
      next.gives_way_to[junior] = senior
      next.known.extend([junior, senior])
    }
    :reverse_ruling(species) => _ = try next.gives_way_to.swap_remove(species)
    :typify(species, specimen) => {
      if @holotypes.has(species) or not @known.has(species) or not @identified_as.has(specimen) {
        return none
      }

      next.holotypes[species] = specimen
    }
    :next_day | :power_cut => {}
  }

  if Species.all.all(species => next.accepted(species) is not none) { next } else { none }
}

fn spelled(species: Species?) -> Text {
  if species is some(it) { "Apis {it.name}" } else { "nothing" }
}

// Returns whether the server accepted the step.
fn take_step(curator: TestClient, step: Step) -> Bool {
  reply = match step {
    :identify(specimen, species) => clients.identify(curator, specimen.name, spelled(species))
    :declare(junior, senior) => clients.declare(curator, spelled(junior), spelled(senior))
    :reverse_ruling(species) => clients.reverse_ruling(curator, spelled(species))
    :typify(species, specimen) => clients.typify(curator, spelled(species), specimen.name)
    :next_day => {
      move_clock(day)
      return true
    }
    :power_cut => {
      power_loss()
      start([])
      return true
    }
  }

  expect reply.status() is 201 | 404 | 409
  reply.status() == 201
}

// Returns the accepted names then and now.
fn ask(client: TestClient, kind: Str, subject: Str, date: Str) -> (Text, Text) {
  reply = clients.cite(client, kind, subject, date)
  if reply.status() == 404 { return ("nothing", "nothing") }
  then = if reply.json_at("then") == "null" {
    "nothing"
  } else {
    reply.text_at("then.accepted_name")
  }

  (then, reply.text_at("now.accepted_name"))
}

fn Snapshot.name_means(self, species: Species) -> Text {
  spelled(if @known.has(species) { @accepted(species) } else { none })
}

fn Snapshot.specimen_means(self, specimen: Pinned) -> Text {
  if @identified_as.get(specimen) is some(species) { @name_means(species) } else { "nothing" }
}

fn compare(steps: [Step]) {
  clients.with_server(() => {
    curator = clients.sign_up("cy", :curator)
    var now = Snapshot {}, evenings = List<Snapshot>()
    for step in steps {
      next = now.after(step)
      expect take_step(curator, step) == (next is not none)
      if next is some(snapshot) { now = snapshot }
      if step is :next_day { evenings.push(now) }
    }

    for index, then in evenings + [now] {
      date = "2027-03-{(index + 1).zero_pad(2)}"
      for species in Species.all {
        expect ask(curator, "name", spelled(species), date)
          == (then.name_means(species), now.name_means(species))
      }

      for specimen in Pinned.all {
        expect ask(curator, "specimen", specimen.name, date)
          == (then.specimen_means(specimen), now.specimen_means(specimen))
      }
    }

    for species, specimen in now.holotypes {
      history = curator.get("/names/Apis%20{species.name}")
      expect history.text_at("holotype.specimen") == specimen.name.upper_ascii()
    }
  })
}

test "the server agrees with a snapshot of each day" (steps: Steps) {
  set_time_limit(120s)
  compare(steps)
}

test "two names can swap places over time, or within a day" {
  there: List<Step> = [:identify(:first, :alba), :declare(:alba, :nigra)]
  back: List<Step> = [:reverse_ruling(:alba), :declare(:nigra, :alba)]
  compare(there + [each(Step.power_cut, Step.next_day)] + back + [:next_day])
}
