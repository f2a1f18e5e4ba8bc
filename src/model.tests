// Compares the program's replies with those of a slow model that's written from the spec's words
// and README.md. The model follows each chain afresh, and uses none of the program's code.
import ./samples { request, station_request }
import ./state { State }

// With so few names, folders and stations, random steps often involve the same ones.
pub type Plant = Int where 0 <= it < 6
pub type Spelling = plain | capitals | hybrid
pub type Slot = Int where 0 <= it < 8
pub type Station = s1 | s2
pub type Outcome = imaged | damaged

// These are in taxonomic order, so the model compares plants by number.
const plants: List<(Text, Text, Text)> = [
  ("Poaceae", "Poa", "trivialis"),
  ("Poaceae", "Zea", "mays"),
  ("Rosaceae", "Rosa", "alba"),
  ("Rosaceae", "Rosa", "canina"),
  ("Rosaceae", "Rubus", "caesius"),
  ("Sapindaceae", "Acer", "rubrum"),
]

// These are in byte order, so the model compares folders by slot.
const ids: List<Text> = ["-1", "10", "9", "F1", "F1.2", "Z", "_", "f1"]

const statuses: List<Text> = ["waiting", "held", "out", "imaged", "damaged"]

fn typed(plant: Plant, spelling: Spelling = :plain) -> Text {
  (family, genus, epithet) = plants[plant]
  match spelling {
    :plain => "{family} {genus} {epithet}"
    :capitals => "{family} {genus} {epithet}".upper_ascii()
    :hybrid => "{family} ×{genus} x {epithet}"
  }
}

fn shown(plant: Plant, spelling: Spelling) -> Text { typed(plant, spelling).replace(" x ", " ×") }

pub type Step =
  | add(Slot, Plant, Spelling)
  | remove(Slot)
  | name(Plant, Spelling)
  | synonym(Plant, Plant, Spelling, Spelling)
  | accept(Plant, Spelling)
  | dispute(Plant, Spelling)
  | settle(Plant, Spelling)
  | next(Station)
  | report(Station, Slot, Outcome)

pub fn Step.line(self) -> Text {
  match self {
    :add(slot, plant, spelling) => "ADD {ids[slot]} {typed(plant, spelling)}"
    :remove(slot) => "REMOVE {ids[slot]}"
    :name(plant, spelling) => "NAME {typed(plant, spelling)}"
    :synonym(plant, target, spelling, target_spelling) =>
      "SYNONYM {typed(plant, spelling)} = {typed(target, target_spelling)}"
    :accept(plant, spelling) => "ACCEPT {typed(plant, spelling)}"
    :dispute(plant, spelling) => "DISPUTE {typed(plant, spelling)}"
    :settle(plant, spelling) => "SETTLE {typed(plant, spelling)}"
    :next(_) => "NEXT 0"
    :report(_, slot, outcome) => "{outcome.name.upper_ascii()} {ids[slot]}"
  }
}

// Returns the station that takes this step, or none if a curator does.
pub fn Step.station(self) -> Station? {
  if self is :next(station) | :report(station, _, _) { station } else { none }
}

// ## The model

data ModelFolder { label: Plant, station: Station? = none, outcome: Outcome? = none }

pub type Model {
  spellings: Map<Plant, Text> = Map(),  // Each name that's known, as it's shown.
  synonyms: Map<Plant, Plant> = Map(),
  disputed: Set<Plant> = Set(),
  folders: Map<Slot, ModelFolder> = Map(),
}

pub fn Model.new() -> Model { Model {} }

// Takes a step, and returns the reply that it should get.
pub fn Model.take_step(edit self, step: Step) -> Text {
  match step {
    :add(slot, plant, spelling) => {
      if @folders.has(slot) { return "ERR exists" }
      @record(plant, spelling)
      @folders[slot] = ModelFolder { label: plant }
    }
    :remove(slot) => {
      folder = @folders.get(slot) else return "ERR missing"
      if folder.station is not none { return "ERR taken" }
      @folders.swap_remove(slot)
    }
    :name(plant, spelling) => @spellings[plant] = shown(plant, spelling)
    :synonym(plant, target, spelling, target_spelling) => {
      if @chain(target).has(plant) { return "ERR cycle" }
      @record(plant, spelling)
      @record(target, target_spelling)
      @synonyms[plant] = target
    }
    :accept(plant, _) => {
      if not @spellings.has(plant) { return "ERR missing" }
      @synonyms.swap_remove(plant)
    }
    :dispute(plant, _) => {
      if not @spellings.has(plant) { return "ERR missing" }
      @disputed.add(plant)
    }
    :settle(plant, _) => {
      if not @spellings.has(plant) { return "ERR missing" }
      @disputed.swap_remove(plant)
    }
    :next(station) => {
      slot = @next_for(station) else return "NONE"
      @folders[slot].station = station
      return "OK {ids[slot]} {@names_of(slot)}"
    }
    :report(station, slot, outcome) => {
      folder = @folders.get(slot) else return "ERR missing"
      if folder.station != station { return "ERR unsent" }
      if folder.outcome is some(earlier) and earlier != outcome { return "ERR reported" }
      @folders[slot].outcome = outcome
    }
  }

  "OK"
}

fn Model.record(edit self, plant: Plant, spelling: Spelling) {
  if not @spellings.has(plant) { @spellings[plant] = shown(plant, spelling) }
}

fn Model.chain(self, plant: Plant) -> List<Plant> {
  var chain: List<Plant> = [plant]
  while @synonyms.get(chain[chain.size - 1]) is some(next) { chain.push(next) }
  chain
}

fn Model.accepted(self, slot: Slot) -> Plant { @chain(@folders[slot].label).reversed()[0] }

fn Model.is_clear(self, slot: Slot) -> Bool {
  not @chain(@folders[slot].label).any(plant => @disputed.has(plant))
}

fn Model.next_for(self, station: Station) -> Slot? {
  clear =
    @folders.keys().sorted().filter(slot => @is_clear(slot) and @folders[slot].outcome is none)
  if clear.first_where(slot => @folders[slot].station == station) is some(own) { return own }

  waiting = clear.filter(slot => @folders[slot].station is none)
  try waiting.min_by(slot => (@accepted(slot), slot))
}

fn Model.status(self, slot: Slot) -> Text {
  folder = @folders[slot]
  if folder.outcome is some(outcome) { return outcome.name }
  if folder.station is not none { return "out" }
  if @is_clear(slot) { "waiting" } else { "held" }
}

fn Model.with_status(self, status: Str) -> List<Slot> {
  @folders.keys().sorted().filter(slot => @status(slot) == status)
}

fn Model.names_of(self, slot: Slot) -> Text {
  "{@spellings[@folders[slot].label]} = {@spellings[@accepted(slot)]}"
}

fn Model.folder_line(self, slot: Slot) -> Text {
  "{ids[slot]} {@status(slot)} {@folders[slot].station?.name else "-"} {@names_of(slot)}"
}

fn Model.chain_reply(self, plant: Plant) -> Text {
  if not @spellings.has(plant) { return "ERR missing" }
  listing(
    @chain(plant).map(link => @spellings[link] + if @disputed.has(link) { " disputed" } else { "" })
  )
}

fn listing(lines: List<Text>) -> Text { (["OK {lines.size}"] + lines).join("\n") }

// Returns queries that show all there is to see, each with the reply that it should get.
pub fn Model.queries(self) -> List<(Text, Text)> {
  counts = statuses.map(status => "{status}={@with_status(status).size}")
  var queries: List<(Text, Text)> = [("COUNT", "OK {counts.join(" ")}")]
  for plant in 0..6 {
    queries.push(("CHAIN {typed(plant, :hybrid)}", @chain_reply(plant)))
  }

  for slot in 0..8 {
    reply = if @folders.has(slot) { "OK {@folder_line(slot)}" } else { "ERR missing" }
    queries.push(("FOLDER {ids[slot]}", reply))
  }

  for status in statuses {
    slots = @with_status(status)
    later = slots.filter(slot => slot > 3)
    queries.push(("LIST {status}", listing(slots.map(slot => @folder_line(slot)))))
    queries.push(("LIST {status} {ids[3]}", listing(later.map(slot => @folder_line(slot)))))
  }

  queries
}

// Random steps seldom name a folder that's out, so a run starts with one that's been reported, one
// that's out, and three more.
pub fn opening_steps(labels: [Plant; 5], outcome: Outcome) -> List<Step> {
  [
    :add(4, labels[0], :plain),
    :next(:s1),
    :report(:s1, 4, outcome),
    :add(0, labels[1], :capitals),
    :next(:s2),
    :add(3, labels[2], :hybrid),
    :add(1, labels[3], :plain),
    :add(2, labels[4], :plain),
  ]
}

// ## The State against the model

fn take_step(edit state: State, edit model: Model, step: Step) {
  reply = match step.station() {
    some(station) => station_request(edit state, station.name, step.line())
    none => request(edit state, step.line())
  }

  expect reply == model.take_step(step)
}

// Has a station work through all that it can get, in both.
fn expect_same_queue(take state: State, take model: Model) {
  while model.next_for(:s1) is some(slot) {
    take_step(edit state, edit model, :next(:s1))
    take_step(edit state, edit model, :report(:s1, slot, :imaged))
  }

  take_step(edit state, edit model, :next(:s1))
}

test "after every step, the reply, the queries and the queue are the same as the model's" (
  labels: [Plant; 5],
  outcome: Outcome,
  steps: List<Step>,
) {
  var state = State.new(), model = Model.new()
  for step in opening_steps(labels, outcome) { take_step(edit state, edit model, step) }
  for step in steps {
    take_step(edit state, edit model, step)
    for (query, reply) in model.queries() { expect request(edit state, query) == reply }
    expect_same_queue(copy state, copy model)
  }
}
