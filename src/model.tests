// Compares the server with a model that replays the records to get a snapshot of each day. It's
// written from the spec and NOTES.md, and calls nothing of the server's.
import json
import time { Date }
import server/scenarios { Reply, TestClient, move_clock }
import ./clients { TestRecord }

with scenarios

// With so few, random steps often make chains, loops and disputes.
type Species = alba | nigra | rubra | flava
type Pinned = first | second

type Record =
  | identify(Pinned, Species)
  | declare(Species, Species)
  | reverse_ruling(Species)
  | typify(Species, Pinned)

// While earlier history is entered, the first two change the date that's sent. After that, they
// move the server's clock.
type Event = next_day | previous_day | cite_yesterday | power_cut

// The events share one case, so that they don't crowd the records out of generated steps.
type Step = record(Record) | event(Event)
type Steps = List<Step> where it.size <= 24

// This is counted from the day on which the batch is sent.
type DrawerDay = Int where -5 <= it <= 1
type Labels = List<(DrawerDay, Record)>
type Drawer = Labels where 5 <= it.size <= 20

// These leave some names and specimens for a batch to bring.
type FewSteps = List<Step> where it.size <= 3

data Snapshot {
  known: List<Species> = [],
  identified_as: Map<Pinned, Species> = Map(),
  gives_way_to: Map<Species, Species> = Map(),
  defined_by: Map<Species, Pinned> = Map(),

  // The change that saved each subject's identification or ruling in force, and each late holotype.
  decided_in: Map<Subject, Int> = Map(),
  late_in: Map<Species, Int> = Map(),
}

// Returns none if the synonyms go round in a loop.
fn Snapshot.chain(self, species: Species) -> List<Species>? {
  var chain: List<Species> = [species]
  for _ in Species.all {
    chain.push(@gives_way_to.get(chain[chain.size - 1]) else return chain)
  }

  none
}

fn Snapshot.has_a_loop(self) -> Bool { Species.all.any(species => @chain(species) is none) }

fn Snapshot.apply(edit self, entry: Entry) {
  if rules_on(entry.record) is some(species) { @decided_in[:name(species)] = entry.change }
  match entry.record {
    :identify(specimen, species) => {
      @identified_as[specimen] = species
      @decided_in[:specimen(specimen)] = entry.change
    }
    :declare(junior, senior) => @gives_way_to[junior] = senior
    :reverse_ruling(species) => _ = @gives_way_to.swap_remove(species)
    :typify(species, specimen) => {
      @defined_by[species] = specimen
      if entry.old_names.has(species) { @late_in[species] = entry.change }
    }
  }
}

fn mentioned(record: Record) -> List<Species> {
  match record {
    :identify(_, species) => [species]
    :declare(junior, senior) => [junior, senior]
    else => []
  }
}

// Days are counted from the one on which a test begins.
fn date_of(day_number: Int) -> Text {
  date = Date { year: 2027, month: 3, day: 1 }.plus_days(day_number) else panic("a nearby day")
  "{date}"
}

data Entry {
  record: Record,
  day: Int,
  by: Text,
  note: Text,
  entered: Int? = none,  // The day on which its batch was saved.

  // The names that were on record before its batch. It doesn't put those on record any earlier.
  old_names: List<Species> = [],

  // How many records had been saved before it, or before its batch.
  change: Int = 0,
}

data Model {
  // The records that were accepted, oldest first. Those of one day are in the order that they came.
  entries: List<Entry> = [],
  is_live: Bool = false,

  // The day that the next record is for. Once the catalog is live, that's the server's today.
  day: Int,

  // The days that have been cited after they ended.
  cited: List<Int> = [],
}

// The catalog goes live on day 0, which ends its earlier history.
fn Model.is_closed(self, day_number: Int) -> Bool {
  @is_live
    and (day_number < 0
      or @entries.any(entry => entry.day > day_number)
      or @cited.any(it => it >= day_number))
}

fn Model.add(edit self, take entry: Entry) {
  @entries.push(entry)
  @entries.sort_by(it => it.day)
}

fn Model.evening_of(self, day_number: Int) -> Snapshot {
  var snapshot = Snapshot {}
  for entry in @entries {
    if entry.day > day_number { continue }
    snapshot.apply(entry)
    snapshot.known.extend(mentioned(entry.record).filter(it => not entry.old_names.has(it)))
  }

  snapshot
}

// Every holotype shows now, late or not.
fn Model.now(self) -> Snapshot { Snapshot { ..@evening_of(Int.max_value()), late_in: Map() } }

fn rules_on(record: Record) -> Species? {
  match record {
    :declare(species, _) | :reverse_ruling(species) => species
    else => none
  }
}

// Returns the status and the error that a record gets, or none if it's accepted.
fn Model.refusal(self, new: Entry, today: Int) -> Text? {
  if new.day > today { return "400 future_date" }
  if @is_closed(new.day) { return "409 date_closed" }
  if rules_on(new.record) is some(species)
      and @entries.any(entry => rules_on(entry.record) == species and entry.day > new.day) {
    return "409 date_closed"
  }

  evening = @evening_of(new.day)
  match new.record {
    :declare(junior, _) => {
      if evening.gives_way_to.has(junior) { return "409 already_a_synonym" }
      var tried = copy self
      tried.add(new)
      if tried.entries.any(entry => tried.evening_of(entry.day).has_a_loop()) {
        return "409 synonym_loop"
      }
    }
    :reverse_ruling(species) => {
      if not @now().known.has(species) { return "404 unknown_name" }
      if not evening.gives_way_to.has(species) { return "409 not_a_synonym" }
    }
    :typify(species, specimen) => {
      if not evening.known.has(species) { return "404 unknown_name" }
      if not evening.identified_as.has(specimen) { return "404 unknown_specimen" }
      if @entries.any(entry => entry.record is :typify(defined, _) and defined == species) {
        return "409 has_a_holotype"
      }
    }
    else => {}
  }

  none
}

// Adds a batch, or returns its refusal, as in "409 date_closed at 3", and adds nothing.
fn Model.add_batch(edit self, batch: [Entry]) -> Text? {
  before = @now()

  // The earlier history's rules apply, under which any mention puts a name on record.
  var tried = Model { ..self, is_live: false }
  for position, entry in batch {
    is_old = match entry.record {
      :identify(specimen, _) => before.identified_as.has(specimen)
      else => rules_on(entry.record) is some(species) and before.known.has(species)
    }

    if is_old { return "409 already_on_record at {position}" }
    if tried.refusal(entry, @day) is some(refusal) { return "{refusal} at {position}" }
    tried.add(entry)
  }

  change = @entries.size
  for entry in batch {
    @add(Entry { ..entry, entered: @day, old_names: before.known, change })
  }

  none
}

// ## The replies that the model expects

type Subject = name(Species) | specimen(Pinned)

const subjects: List<Subject> =
  Species.all.map(it => Subject.name(it)) + Pinned.all.map(it => Subject.specimen(it))

fn spelled(species: Species) -> Text { "Apis {species.name}" }

fn numbered(specimen: Pinned) -> Text { specimen.name.upper_ascii() }

// Returns none if the subject isn't on record.
fn Snapshot.meaning(self, subject: Subject, with_holotypes: Bool) -> Text? {
  species = match subject {
    :name(cited) => try @known.first_where(it => it == cited)
    :specimen(cited) => try @identified_as.get(cited)
  }

  chain = @chain(species) else panic("no snapshot has a loop")
  names = chain.map(it => spelled(it))
  meaning = json.object().put("accepted_name", names[names.size - 1]).put("chain", names)
  if not with_holotypes { return meaning.finish() }

  followed = ([subject] + chain.map(it => Subject.name(it))).filter_map(it => @decided_in.get(it))
  holotypes = chain.map(name => {
    if @late_in.get(name) is some(batch) and followed.all(change => change < batch) { return none }
    @defined_by.get(name).map(it => numbered(it))
  })

  meaning.put("holotypes", holotypes).finish()
}

fn Model.answer(self, subject: Subject, day_number: Int, with_holotypes: Bool) -> Text? {
  now = try @now().meaning(subject, with_holotypes)
  then = @evening_of(day_number).meaning(subject, with_holotypes) else "null"
  "\{\"then\":{then},\"now\":{now},\"is_final\":{@is_closed(day_number)}}"
}

// `value` is JSON.
fn Entry.shown(self, field: Str, value: Str) -> Text {
  stamp = "\"date\":\"{date_of(@day)}\",\"recorded_by\":\"{@by}\",\"note\":\"{@note}\""
  entered = @entered.map(day => ",\"entered\":\"{date_of(day)}\"") else ""
  "\{\"{field}\":{value},{stamp}{entered}}"
}

fn Model.specimen_history(self, specimen: Pinned) -> Text? {
  var shown = List<Text>()
  for entry in @entries {
    if entry.record is :identify(id, species) and id == specimen {
      shown.push(entry.shown("name", json.quote(spelled(species))))
    }
  }

  if shown.is_empty() { return none }
  "\{\"specimen\":\"{numbered(specimen)}\",\"identifications\":[{shown.join(",")}]}"
}

fn Model.name_history(self, species: Species) -> Text? {
  since = (try @entries.first_where(entry => @evening_of(entry.day).known.has(species))).day
  var holotype = "null", rulings = List<Text>()
  for entry in @entries {
    match entry.record {
      :declare(junior, senior) if junior == species =>
        rulings.push(entry.shown("synonym_of", json.quote(spelled(senior))))
      :reverse_ruling(junior) if junior == species =>
        rulings.push(entry.shown("synonym_of", "null"))
      :typify(defined, specimen) if defined == species =>
        holotype = entry.shown("specimen", json.quote(numbered(specimen)))
      else => {}
    }
  }

  heading = "\"name\":\"{spelled(species)}\",\"since\":\"{date_of(since)}\""
  "\{{heading},\"holotype\":{holotype},\"rulings\":[{rulings.join(",")}]}"
}

// The reply to a batch of `count` records that led from `before` to this snapshot.
fn Snapshot.summary(self, before: Snapshot, count: Int) -> Text {
  names = Species.all.filter(it => @known.has(it) and not before.known.has(it))
  specimens = Pinned.all.filter(it => @identified_as.has(it) and not before.identified_as.has(it))
  json.object()
    .put("records", count)
    .put("new_names", names.map(it => spelled(it)).sorted())
    .put("new_specimens", specimens.map(it => numbered(it)).sorted())
    .finish()
}

// ## Comparing them with the server's

// Returns none for a 404.
fn found(reply: Reply) -> Text? {
  expect reply.status() is 200 | 404
  if reply.status() == 200 { reply.body } else { none }
}

fn Model.compare_citations(edit self, client: TestClient, day_number: Int) {
  if @is_live and day_number < @day { @cited.push(day_number) }
  for subject in subjects {
    (kind, cited) = match subject {
      :name(species) => ("name", spelled(species))
      :specimen(specimen) => ("specimen", "{specimen.name}")
    }

    for (with_holotypes, reply) in [
      (false, clients.cite(client, kind, cited, date_of(day_number))),
      (true, clients.cite_with_holotypes(client, kind, cited, date_of(day_number))),
    ] {
      if not @is_live {
        expect reply.text_at("error") == "not_live"
      } else if day_number > @day and not @is_closed(day_number) {
        expect reply.text_at("error") == "future_date"
      } else {
        expect found(reply) == @answer(subject, day_number, with_holotypes)
      }
    }
  }
}

fn Model.compare_histories(self, client: TestClient) {
  for species in Species.all {
    expect found(client.get("/names/Apis%20{species.name}")) == @name_history(species)
  }

  for specimen in Pinned.all {
    expect found(client.get("/specimens/{specimen.name}")) == @specimen_history(specimen)
  }
}

fn Entry.request(self, date: Str?) -> TestRecord {
  record = match @record {
    :identify(specimen, species) => clients.identification(specimen.name, spelled(species), date)
    :declare(junior, senior) => clients.synonym(spelled(junior), spelled(senior), date)
    :reverse_ruling(species) => clients.reversal(spelled(species), date)
    :typify(species, specimen) => clients.holotype(spelled(species), specimen.name, date)
  }

  record.with_note(@note)
}

// Sends a record, which the server has to accept just when the model does.
fn Model.send(edit self, curator: TestClient, record: Record, note: Str) {
  entry = Entry { record, day: @day, by: curator.name, note, change: @entries.size }
  reply = clients.send(curator, entry.request(if @is_live { none } else { date_of(@day) }))
  if @refusal(entry, today: if @is_live { @day } else { 0 }) is some(expected) {
    expect clients.refusal(reply) == expected
  } else {
    expect reply.status() == 201 and reply.text_at("date") == date_of(@day)
    @add(entry)
  }
}

// Whatever the model takes to be late, a batch has to leave every old `then` alone.
fn Model.expect_answers_of(self, earlier: Model) {
  for subject in subjects {
    for day_number in [Int.max_value()] + @entries.map(entry => entry.day) {
      if earlier.now().meaning(subject, with_holotypes: false) is none { continue }
      expect @evening_of(day_number).meaning(subject, with_holotypes: true)
        == earlier.evening_of(day_number).meaning(subject, with_holotypes: true)
    }
  }
}

// Sends a batch as a dry run and then for real, and says whether it was saved.
fn Model.send_batch(edit self, curator: TestClient, batch: [Entry]) -> Bool {
  earlier = copy self
  refusal = @add_batch(batch)
  @expect_answers_of(earlier)
  records = batch.map(entry => entry.request(date_of(entry.day)))
  (tried, reply) = (clients.try_batch(curator, records), clients.send_batch(curator, records))
  expect tried.body == reply.body
  if refusal is some(expected) {
    expect clients.refusal_at(reply) == expected
    expect tried.status() == reply.status()
  } else {
    expect tried.status() == 200 and reply.status() == 201
    expect reply.body == @now().summary(earlier.now(), batch.size)
  }

  refusal is none
}

// Few generated batches are accepted as they come. So like a curator, this drops each record that's
// refused, and sends the rest again.
fn Model.bring_in(edit self, curator: TestClient, drawer: [(DrawerDay, Record)]) {
  var batch = List<Entry>()
  for index, (day, record) in drawer {
    entry = Entry { record, day: @day + day, by: curator.name, note: "label {index}" }
    var tried = copy self
    if tried.add_batch(batch + [entry]) is none {
      batch.push(entry)
    } else {
      expect not @send_batch(curator, batch + [entry])
    }
  }

  if not batch.is_empty() { expect @send_batch(curator, batch) }
}

fn Model.move_by(edit self, days: Int) {
  @day += days
  if @is_live { move_clock(24h * days) }
}

fn Model.take_step(edit self, curator: TestClient, step: Step, note: Str) {
  match step {
    :record(record) => @send(curator, record, note)
    :event(:next_day) => @move_by(1)
    :event(:previous_day) => @move_by(-1)
    :event(:cite_yesterday) => @compare_citations(curator, @day - 1)
    :event(:power_cut) => clients.restart_after_power_loss()
  }
}

fn Model.take_steps(edit self, curators: [TestClient], steps: [Step]) {
  for index, step in steps {
    @take_step(curators[index % curators.size], step, "step {index}")
  }
}

// The earlier history begins so recently that it may run up to today, or past it.
const first_day = -3

// Each drawer is brought in once the catalog is live, and then its own steps are taken.
fn compare(earlier: [Step], steps: [Step], drawers: [(Labels, FewSteps)] = []) {
  clients.with_new_server(() => {
    curators = ["cy", "di"].map(name => clients.sign_up(name, :curator))
    reader = clients.sign_up("rae", :reader)
    var model = Model { day: first_day }
    model.take_steps(curators, earlier)
    model.compare_histories(reader)

    clients.go_live()
    model.is_live = true
    model.day = 0
    model.take_steps(curators, steps)
    for (drawer, later) in drawers {
      model.bring_in(curators[0], drawer)
      model.take_steps(curators, later)
    }

    // From the day before the first record to the day after the last, and around today.
    days = model.entries.map(entry => entry.day) + [model.day]
    (first, last) = (days.min() else 0, days.max() else 0)
    for day_number in first - 1..=last + 1 { model.compare_citations(reader, day_number) }
    model.compare_histories(reader)
  })
}

test "a live catalog's answers match the model's" (steps: Steps) {
  set_time_limit(120s)
  compare([], steps)
}

test "answers match the model's after an earlier history is entered" (
  earlier: Steps,
  steps: Steps,
) {
  set_time_limit(120s)
  compare(earlier, steps)
}

// Each of these steps is for a day of its own, as when the history is entered drawer by drawer.
type PastDay = Int where -5 <= it <= 0
type Shuffled<T> = List<(PastDay, T)> where 16 <= it.size <= 32

fn on_their_days(dated: [(PastDay, Step)]) -> List<Step> {
  var steps = List<Step>(), day = first_day
  for (wanted, step) in dated {
    if step is :event(:next_day | :previous_day) { continue }
    toward: Event = if day < wanted { :next_day } else { :previous_day }
    steps.grow_by((wanted - day).abs(), :event(toward))
    steps.push(step)
    day = wanted
  }

  steps
}

test "answers match the model's whatever order the earlier history comes in" (
  earlier: Shuffled<Step>,
) {
  set_time_limit(120s)
  compare(on_their_days(earlier), [])
}

// A loop that begins on a later day takes several rulings, which a mix of steps seldom has.
test "answers match the model's whatever order the earlier rulings come in" (
  rulings: Shuffled<(Species, Species?)>,
) {
  set_time_limit(120s)
  earlier = rulings.map(((day, (name, senior))) => {
    ruling: Record = if senior is some(other) {
      :declare(name, other)
    } else {
      :reverse_ruling(name)
    }

    (day, Step.record(ruling))
  })

  compare(on_their_days(earlier), [])
}

test "answers match the model's when drawers are brought into a live catalog" (
  earlier: FewSteps,
  steps: FewSteps,
  first: (Drawer, FewSteps),
  second: (Drawer, FewSteps),
) {
  set_time_limit(120s)
  compare(earlier, steps, [first, second])
}

test "answers match the model's for each ruling that a drawer could end with" {
  set_time_limit(120s)
  rulings: List<(DrawerDay, Record)> = [
    (-4, :declare(:alba, :nigra)),
    (-3, :declare(:nigra, :rubra)),
    (-2, :reverse_ruling(:alba)),
    (-3, :declare(:rubra, :flava)),
  ]

  // The chain ends at a new name, or goes on to an old one.
  earlier: List<Step> = if each(false, true) { [:record(:identify(:first, :flava))] } else { [] }
  (name, day) = (each(Species.all), each(-5..0))
  last = Species.all.map(it => Record.declare(name, it)) + [Record.reverse_ruling(name)]
  compare(earlier, [], [(rulings + [(day, each(last))], [])])
}

test "answers match the model's for a late holotype, whatever comes before and after it" {
  set_time_limit(120s)
  earlier: List<Step> = [:record(:identify(:first, :alba)), :record(:declare(:alba, :nigra))]
  typified: Labels = [(-2, :typify(:nigra, :first))]
  others: Labels = [(-4, :identify(:second, :rubra)), (-3, :declare(:rubra, :alba))]
  between = each(
    Step.record(:identify(:first, :nigra)),
    :record(:declare(:nigra, :flava)),
    :record(:reverse_ruling(:alba)),
    :event(:next_day),
  )

  // The other records come in an earlier batch, the same one or a later one.
  drawers: List<(Labels, FewSteps)> = match each(0..3) {
    0 => [(others, [between]), (typified, [])]
    1 => [(typified + others, [between])]
    else => [(typified, [between]), (others, [])]
  }

  compare(earlier, [], drawers)
}

test "two names can swap places over time, or within a day" {
  there: List<Step> = [:record(:identify(:first, :alba)), :record(:declare(:alba, :nigra))]
  back: List<Step> = [:record(:reverse_ruling(:alba)), :record(:declare(:nigra, :alba))]
  steps = there + [:event(each(Event.power_cut, :next_day))] + back + [:event(:next_day)]

  // The catalog goes live at each point in turn.
  split = each(0..=steps.size)
  compare(steps[..split], steps[split..])
}

test "a final answer is still given when the clock is set back to before its date" {
  steps: List<Step> = [
    :record(:identify(:first, :alba)),
    :event(:next_day),
    :event(:cite_yesterday),
    :event(:previous_day),
    :record(:declare(:alba, :nigra)),
    :event(:previous_day),
    :record(:identify(:first, :rubra)),
  ]

  compare([], steps)
}
