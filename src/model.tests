// Compares the State with a slow model that's written from the spec's words. The model follows each
// chain afresh, and uses none of the program's code.
import ./samples { request }
import ./state { State }

// With so few names, folders and stations, random steps often involve the same ones.
type Plant = Int where 0 <= it < 6
type Spelling = plain | capitals | hybrid
type Slot = Int where 0 <= it < 8
type Station = north | south

// These are in taxonomic order, so the model compares plants by number.
const plants: List<(Text, Text, Text)> = [
  ("Poaceae", "Poa", "trivialis"),
  ("Poaceae", "Zea", "mays"),
  ("Rosaceae", "Rosa", "alba"),
  ("Rosaceae", "Rosa", "canina"),
  ("Rosaceae", "Rubus", "caesius"),
  ("Sapindaceae", "Acer", "rubrum"),
]

fn typed(plant: Plant, spelling: Spelling = :plain) -> Text {
  (family, genus, epithet) = plants[plant]
  match spelling {
    :plain => "{family} {genus} {epithet}"
    :capitals => "{family} {genus} {epithet}".upper_ascii()
    :hybrid => "{family} ×{genus} x {epithet}"
  }
}

data ModelFolder { label: Plant, station: Station? = none, is_reported: Bool = false }

type Model {
  synonyms: Map<Plant, Plant> = Map(),
  disputed: Set<Plant> = Set(),
  folders: Map<Slot, ModelFolder> = Map(),
}

fn Model.chain(self, plant: Plant) -> List<Plant> {
  var chain: List<Plant> = [plant]
  while @synonyms.get(chain[chain.size - 1]) is some(next) { chain.push(next) }
  chain
}

fn Model.is_clear(self, slot: Slot) -> Bool {
  not @chain(@folders[slot].label).any(plant => @disputed.has(plant))
}

fn Model.next(edit self, station: Station) -> Slot? {
  clear =
    @folders.keys().sorted().filter(slot => @is_clear(slot) and not @folders[slot].is_reported)
  if clear.first_where(slot => @folders[slot].station == station) is some(own) { return own }

  waiting = clear.filter(slot => @folders[slot].station is none)
  slot = try waiting.min_by(each => (@chain(@folders[each].label).reversed()[0], each))
  @folders[slot].station = station
  slot
}

type Step =
  | add(Slot, Plant, Spelling)
  | remove(Slot)
  | synonym(Plant, Plant, Spelling)
  | accept(Plant)
  | dispute(Plant, Spelling)
  | settle(Plant)
  | next(Station)
  | report(Station, Slot)

fn take_step(edit state: State, edit model: Model, step: Step) {
  match step {
    :add(slot, plant, spelling) => {
      is_new = not model.folders.has(slot)
      expect (request(edit state, "ADD {slot} {typed(plant, spelling)}") == "OK") == is_new
      if is_new { model.folders[slot] = ModelFolder { label: plant } }
    }
    :remove(slot) => {
      is_waiting = model.folders.get(slot) is some(folder) and folder.station is none
      expect (request(edit state, "REMOVE {slot}") == "OK") == is_waiting
      if is_waiting { model.folders.swap_remove(slot) }
    }
    :synonym(plant, target, spelling) => {
      would_loop = model.chain(target).has(plant)
      reply = request(edit state, "SYNONYM {typed(plant, spelling)} = {typed(target)}")
      expect reply == if would_loop { "ERR cycle" } else { "OK" }
      if not would_loop { model.synonyms[plant] = target }
    }
    :accept(plant) => {
      _ = request(edit state, "ACCEPT {typed(plant)}")
      model.synonyms.swap_remove(plant)
    }
    :dispute(plant, spelling) => {
      expect request(edit state, "DISPUTE {typed(plant, spelling)}") == "OK"
      model.disputed.add(plant)
    }
    :settle(plant) => {
      _ = request(edit state, "SETTLE {typed(plant)}")
      model.disputed.swap_remove(plant)
    }
    :next(station) =>
      expect state.hand_out(station.name) == model.next(station).map(slot => "{slot}")
    :report(station, slot) => {
      if model.folders.get(slot)?.station == station {
        state.report("{slot}", station.name, :imaged)
        model.folders[slot].is_reported = true
      } else {
        expect state.report("{slot}", station.name, :imaged) fails :missing | :unsent
      }
    }
  }
}

// Has a station work through all that it can get, in both.
fn expect_same_queue(take state: State, take model: Model) {
  while model.next(:north) is some(slot) {
    expect state.hand_out("north") == "{slot}"
    take_step(edit state, edit model, :report(:north, slot))
  }

  expect state.hand_out("north") is none
}

test "after every step, the queue is the same as the model's" (
  labels: [Plant; 5],
  steps: List<Step>,
) {
  var state = State.new(), model = Model {}
  for slot in 0..5 {
    take_step(edit state, edit model, :add(slot, labels[slot], :plain))
  }

  for step in steps {
    take_step(edit state, edit model, step)
    expect_same_queue(copy state, copy model)
  }
}
