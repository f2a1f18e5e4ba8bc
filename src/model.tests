// Compares the program's replies with those of a slow model that's written from the spec's words
// and README.md. The model follows each chain afresh, and uses none of the program's code.
import ./samples { expect_replies, request, station_request }
import ./state { State }

// With so few names, folders and stations, random steps often involve the same ones.
pub type Family = Int where 0 <= it < 3
pub type Plant = Int where 0 <= it < 9
pub type Spelling = plain | capitals | hybrid
pub type Slot = Int where 0 <= it < 8
pub type Station = s1 | s2
pub type Outcome = imaged | damaged

// Each family has each species. They're in taxonomic order, so the model compares plants by number.
const families: List<Text> = ["Poaceae", "Rosaceae", "Sapindaceae"]
const species: List<(Text, Text)> = [("Rosa", "alba"), ("Rosa", "canina"), ("Rubus", "caesius")]

fn in_family(plant: Plant, family: Family) -> Plant { family * 3 + plant % 3 }

fn genus_of(plant: Plant) -> Text { "{families[plant / 3]} {species[plant % 3].0}" }

// These are in byte order, so the model compares folders by slot.
const ids: List<Text> = ["-1", "10", "9", "F1", "F1.2", "Z", "_", "f1"]

const statuses: List<Text> = ["waiting", "held", "out", "imaged", "damaged"]

fn typed(plant: Plant, spelling: Spelling = :plain) -> Text {
  family = families[plant / 3]
  (genus, epithet) = species[plant % 3]
  match spelling {
    :plain => "{family} {genus} {epithet}"
    :capitals => "{family} {genus} {epithet}".upper_ascii()
    :hybrid => "{family} ×{genus} x {epithet}"
  }
}

fn shown(plant: Plant, spelling: Spelling) -> Text { typed(plant, spelling).replace(" x ", " ×") }

fn typed_genus(plant: Plant, spelling: Spelling) -> Text {
  typed(plant, spelling).words().list()[..2].join(" ")
}

fn typed_family(family: Family, spelling: Spelling) -> Text {
  match spelling {
    :plain => families[family]
    :capitals => families[family].upper_ascii()
    :hybrid => "×{families[family]}"
  }
}

// A step about a genus names it by one of its plants.
pub type Step =
  | add(Slot, Plant, Spelling)
  | remove(Slot)
  | repair(Slot)
  | name(Plant, Spelling)
  | synonym(Plant, Plant, Spelling, Spelling)
  | accept(Plant, Spelling)
  | dispute(Plant, Spelling)
  | settle(Plant, Spelling)
  | move(Plant, Family, Spelling)
  | unmove(Plant, Spelling)
  | dispute_genus(Plant, Spelling)
  | settle_genus(Plant, Spelling)
  | next(Station)
  | report(Station, Slot, Outcome)

pub fn Step.line(self) -> Text {
  match self {
    :add(slot, plant, spelling) => "ADD {ids[slot]} {typed(plant, spelling)}"
    :remove(slot) => "REMOVE {ids[slot]}"
    :repair(slot) => "REPAIRED {ids[slot]}"
    :name(plant, spelling) => "NAME {typed(plant, spelling)}"
    :synonym(plant, target, spelling, target_spelling) =>
      "SYNONYM {typed(plant, spelling)} = {typed(target, target_spelling)}"
    :accept(plant, spelling) => "ACCEPT {typed(plant, spelling)}"
    :dispute(plant, spelling) => "DISPUTE {typed(plant, spelling)}"
    :settle(plant, spelling) => "SETTLE {typed(plant, spelling)}"
    :move(plant, family, spelling) =>
      "MOVE {typed_genus(plant, spelling)} = {typed_family(family, spelling)}"
    :unmove(plant, spelling) => "UNMOVE {typed_genus(plant, spelling)}"
    :dispute_genus(plant, spelling) => "DISPUTE {typed_genus(plant, spelling)}"
    :settle_genus(plant, spelling) => "SETTLE {typed_genus(plant, spelling)}"
    :next(_) => "NEXT 0"
    :report(_, slot, outcome) => "{outcome.name.upper_ascii()} {ids[slot]}"
  }
}

// Returns the station that takes this step, or none if a curator does.
pub fn Step.station(self) -> Station? {
  if self is :next(station) | :report(station, _, _) { station } else { none }
}

// ## The model

data ModelFolder {
  label: Plant,
  station: Station? = none,
  outcome: Outcome? = none,
  is_repaired: Bool = false,  // This and the report both last until it's handed out again.
}

data ModelMove { family: Family, shown: Text }

pub type Model {
  spellings: Map<Plant, Text> = Map(),  // Each name that's known, as it's shown.
  synonyms: Map<Plant, Plant> = Map(),
  disputed: Set<Plant> = Set(),
  moves: Map<Text, ModelMove> = Map(),
  disputed_genera: Set<Text> = Set(),
  folders: Map<Slot, ModelFolder> = Map(),
}

pub fn Model.new() -> Model { Model {} }

// Takes a step, and returns the reply that it should get.
pub fn Model.take_step(edit self, step: Step) -> Text {
  var after = copy self
  reply = after.apply(step)
  if after.has_loop() { return "ERR cycle" }
  after.record_needed_names()
  self = after
  reply
}

fn Model.apply(edit self, step: Step) -> Text {
  match step {
    :add(slot, plant, spelling) => {
      if @folders.has(slot) { return "ERR exists" }
      @record(plant, spelling)
      @folders[slot] = ModelFolder { label: plant }
    }
    :remove(slot) => {
      folder = @folders.get(slot) else return "ERR missing"
      if folder.station is not none { return "ERR taken" }
      @folders.swap_remove(slot)
    }
    :repair(slot) => {
      if not @folders.has(slot) { return "ERR missing" }
      if @status(slot) != "damaged" { return "ERR undamaged" }
      @folders[slot].is_repaired = true
    }
    :name(plant, spelling) => @spellings[plant] = shown(plant, spelling)
    :synonym(plant, target, spelling, target_spelling) => {
      @record(plant, spelling)
      @record(target, target_spelling)
      @synonyms[plant] = target
    }
    :accept(plant, _) => {
      if not @spellings.has(plant) { return "ERR missing" }
      if @moves.has(genus_of(plant)) { return "ERR moved" }
      @synonyms.swap_remove(plant)
    }
    :dispute(plant, _) => {
      if not @spellings.has(plant) { return "ERR missing" }
      @disputed.add(plant)
    }
    :settle(plant, _) => {
      if not @spellings.has(plant) { return "ERR missing" }
      @disputed.swap_remove(plant)
    }
    :move(plant, family, spelling) => {
      if not @knows_genus(plant) { return "ERR missing" }
      @moves[genus_of(plant)] = ModelMove { family, shown: typed_family(family, spelling) }
    }
    :unmove(plant, _) => {
      if not @knows_genus(plant) { return "ERR missing" }
      @moves.swap_remove(genus_of(plant))
    }
    :dispute_genus(plant, _) => {
      if not @knows_genus(plant) { return "ERR missing" }
      @disputed_genera.add(genus_of(plant))
    }
    :settle_genus(plant, _) => {
      if not @knows_genus(plant) { return "ERR missing" }
      @disputed_genera.swap_remove(genus_of(plant))
    }
    :next(station) => {
      slot = @next_for(station) else return "NONE"
      @folders[slot] = ModelFolder { label: @folders[slot].label, station }
      return "OK {ids[slot]} {@names_of(slot)}"
    }
    :report(station, slot, outcome) => {
      folder = @folders.get(slot) else return "ERR missing"
      if folder.station != station { return "ERR unsent" }
      if folder.outcome is some(earlier) and earlier != outcome { return "ERR reported" }
      @folders[slot].outcome = outcome
    }
  }

  "OK"
}

fn Model.record(edit self, plant: Plant, spelling: Spelling) {
  if not @spellings.has(plant) { @spellings[plant] = shown(plant, spelling) }
}

fn Model.knows_genus(self, plant: Plant) -> Bool {
  @spellings.keys().any(known => genus_of(known) == genus_of(plant))
}

fn Model.moved(self, plant: Plant) -> Plant? {
  in_family(plant, try @moves.get(genus_of(plant))?.family)
}

fn Model.target(self, plant: Plant) -> Plant? {
  if @synonyms.has(plant) { @synonyms[plant] } else { @moved(plant) }
}

// Whether a chain, or the moves by themselves, go on for more steps than there are plants.
fn Model.has_loop(self) -> Bool {
  for plant in 0..9 {
    var by_chain: Plant? = plant, by_moves: Plant? = plant
    for _ in 0..9 {
      if by_chain is some(last) { by_chain = @target(last) }
      if by_moves is some(last) { by_moves = @moved(last) }
    }

    if by_chain is not none or by_moves is not none { return true }
  }

  false
}

fn Model.record_needed_names(edit self) {
  for plant in @spellings.keys() {
    chain = @chain(plant)
    for i in 1..chain.size {
      if @spellings.has(chain[i]) { continue }
      [_, genus, epithet] = @spellings[chain[i - 1]].words().list() else panic("it has three words")
      @spellings[chain[i]] = "{@moves[genus_of(chain[i - 1])].shown} {genus} {epithet}"
    }
  }
}

fn Model.chain(self, plant: Plant) -> List<Plant> {
  var chain: List<Plant> = [plant]
  while @target(chain[chain.size - 1]) is some(next) { chain.push(next) }
  chain
}

fn Model.accepted(self, slot: Slot) -> Plant { @chain(@folders[slot].label).reversed()[0] }

fn Model.is_clear(self, slot: Slot) -> Bool {
  not @chain(@folders[slot].label)
    .any(plant => @disputed.has(plant) or @disputed_genera.has(genus_of(plant)))
}

fn Model.next_for(self, station: Station) -> Slot? {
  out = @with_status("out").filter(slot => @is_clear(slot))
  if out.first_where(slot => @folders[slot].station == station) is some(own) { return own }

  // No folder goes to two stations.
  waiting = @with_status("waiting").filter(slot => (@folders[slot].station else station) == station)
  try waiting.min_by(slot => (@accepted(slot), slot))
}

fn Model.status(self, slot: Slot) -> Text {
  folder = @folders[slot]
  if folder.station is not none and not folder.is_repaired {
    return folder.outcome?.name else "out"
  }

  if @is_clear(slot) { "waiting" } else { "held" }
}

fn Model.with_status(self, status: Str) -> List<Slot> {
  @folders.keys().sorted().filter(slot => @status(slot) == status)
}

// Counts a station's folders that are out, or repaired and not yet out again.
pub fn Model.outstanding_count(self, station: Station) -> Int {
  @folders.count(
    (_, folder) => folder.station == station and (folder.outcome is none or folder.is_repaired)
  )
}

fn Model.names_of(self, slot: Slot) -> Text {
  "{@spellings[@folders[slot].label]} = {@spellings[@accepted(slot)]}"
}

fn Model.folder_line(self, slot: Slot) -> Text {
  "{ids[slot]} {@status(slot)} {@folders[slot].station?.name else "-"} {@names_of(slot)}"
}

fn Model.chain_reply(self, plant: Plant) -> Text {
  if not @spellings.has(plant) { return "ERR missing" }
  listing(@chain(plant).map(link => @chain_line(link)))
}

fn Model.chain_line(self, plant: Plant) -> Text {
  own = if @disputed.has(plant) { " disputed" } else { "" }
  inherited = if @disputed_genera.has(genus_of(plant)) { " genus-disputed" } else { "" }
  "{@spellings[plant]}{own}{inherited}"
}

fn Model.genus_reply(self, plant: Plant) -> Text {
  if not @knows_genus(plant) { return "ERR missing" }
  disputed = if @disputed_genera.has(genus_of(plant)) { "yes" } else { "no" }
  "OK moved={@moves.get(genus_of(plant))?.shown else "-"} disputed={disputed}"
}

fn listing(lines: List<Text>) -> Text { (["OK {lines.size}"] + lines).join("\n") }

// Returns queries that show all there is to see, each with the reply that it should get.
pub fn Model.queries(self) -> List<(Text, Text)> {
  counts = statuses.map(status => "{status}={@with_status(status).size}")
  var queries: List<(Text, Text)> = [("COUNT", "OK {counts.join(" ")}")]
  for plant in 0..9 {
    queries.push(("CHAIN {typed(plant, :hybrid)}", @chain_reply(plant)))
    queries.push(("GENUS {typed_genus(plant, :hybrid)}", @genus_reply(plant)))
  }

  for slot in 0..8 {
    reply = if @folders.has(slot) { "OK {@folder_line(slot)}" } else { "ERR missing" }
    queries.push(("FOLDER {ids[slot]}", reply))
  }

  for status in statuses {
    slots = @with_status(status)
    later = slots.filter(slot => slot > 3)
    queries.push(("LIST {status}", listing(slots.map(slot => @folder_line(slot)))))
    queries.push(("LIST {status} {ids[3]}", listing(later.map(slot => @folder_line(slot)))))
  }

  queries
}

// Random steps seldom name a folder that's out, so a run starts with one that's been reported, one
// that's out, and three more.
pub fn opening_steps(labels: [Plant; 5], outcome: Outcome) -> List<Step> {
  [
    :add(4, labels[0], :plain),
    :next(:s1),
    :report(:s1, 4, outcome),
    :add(0, labels[1], :capitals),
    :next(:s2),
    :add(3, labels[2], :hybrid),
    :add(1, labels[3], :plain),
    :add(2, labels[4], :plain),
  ]
}

// ## The State against the model

fn take_step(edit state: State, edit model: Model, step: Step) {
  reply = match step.station() {
    some(station) => station_request(edit state, station.name, step.line())
    none => request(edit state, step.line())
  }

  expect reply == model.take_step(step)
}

// Has a station work through all that it can get, in both.
fn expect_same_queue(take state: State, take model: Model) {
  while model.next_for(:s1) is some(slot) {
    take_step(edit state, edit model, :next(:s1))
    take_step(edit state, edit model, :report(:s1, slot, :imaged))
  }

  take_step(edit state, edit model, :next(:s1))
}

test "after every step, the reply, the queries and the queue are the same as the model's" (
  labels: [Plant; 5],
  outcome: Outcome,
  steps: List<Step>,
) {
  var state = State.new(), model = Model.new()
  for step in opening_steps(labels, outcome) { take_step(edit state, edit model, step) }
  for step in steps {
    take_step(edit state, edit model, step)
    expect_replies(edit state, model.queries())
    expect_same_queue(copy state, copy model)
  }
}

// Among all the kinds of step, a run seldom has several repaired folders at once. So here every
// folder is damaged first, by one station or the other.
type Repairing = repair(Slot) | photograph(Station, Outcome) | other(Step)

fn photograph(edit state: State, edit model: Model, station: Station, outcome: Outcome) {
  next = model.next_for(station)
  take_step(edit state, edit model, :next(station))
  if next is some(slot) {
    take_step(edit state, edit model, :report(station, slot, outcome))
  }
}

test "folders that are damaged and repaired many times go out as the model's do" (
  damaged: [(Plant, Station); 5],
  new_labels: [Plant; 3],
  repairings: List<Repairing>,
) {
  var state = State.new(), model = Model.new()
  for at, slot in [1, 2, 4, 5, 7] {
    (label, station) = damaged[at]
    take_step(edit state, edit model, :add(slot, label, :plain))
    photograph(edit state, edit model, station, :damaged)
  }

  for at, slot in [0, 3, 6] {
    take_step(edit state, edit model, :add(slot, new_labels[at], :plain))
  }

  for repairing in repairings {
    match repairing {
      :repair(slot) => take_step(edit state, edit model, :repair(slot))
      :photograph(station, outcome) => photograph(edit state, edit model, station, outcome)
      :other(step) => take_step(edit state, edit model, step)
    }

    expect_replies(edit state, model.queries())
    expect_same_queue(copy state, copy model)
  }
}

// Among all the kinds of step, a run seldom has several moves and links in one chain.
type Relinking = synonym(Plant, Plant, Spelling) | move(Plant, Family, Spelling) | unmove(Plant)

test "moves and synonyms alone, in any order, give the same chains as the model's" (
  labels: [Plant; 5],
  disputed: Plant,
  relinkings: List<Relinking>,
) {
  var state = State.new(), model = Model.new()
  for step in opening_steps(labels, :imaged) + [:dispute_genus(disputed, :plain)] {
    take_step(edit state, edit model, step)
  }

  for relinking in relinkings {
    take_step(edit state, edit model, match relinking {
      :synonym(plant, target, spelling) => :synonym(plant, target, :plain, spelling)
      :move(plant, family, spelling) => :move(plant, family, spelling)
      :unmove(plant) => :unmove(plant, :plain)
    })

    expect_replies(edit state, model.queries())
  }
}
