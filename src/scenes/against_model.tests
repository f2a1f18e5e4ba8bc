// Compares the whole server with the model in src/model.tests, across restarts and faults.
import server/scenarios
import ../main { restart, send, sign_in_all, with_server, Stop }
import ../model { opening_steps, Model, Outcome, Plant, Station, Step }
import ./stranded { restart_with_stations }

with scenarios

type Event = step(Step) | restart(Stop)
type Events = List<Event> where it.size <= 12

const model_clients: List<Text> = ["ann", "s1", "s2"]

fn send_step(step: Step) -> Text { send(step.station()?.name else "ann", step.line()) }

// Signs the model's stations in, and takes `steps` in both the server and a new model.
fn model_after(steps: [Step]) -> Model {
  sign_in_all(["s1", "s2"])
  var model = Model.new()
  for step in steps { expect send_step(step) == model.take_step(step) }
  model
}

fn view_of_model(model: Model) -> Text { model.queries().map(((_, reply)) => reply).join("\n") }

fn view_of_server(model: Model) -> Text {
  send("ann", model.queries().map(((query, _)) => query).join("\n"))
}

test "the server agrees with the model, however often it's restarted" (
  labels: [Plant; 5],
  outcome: Outcome,
  events: Events,
) {
  with_server(() => {
    var model = model_after(opening_steps(labels, outcome))
    for event in events {
      match event {
        :step(step) => expect send_step(step) == model.take_step(step)
        :restart(stop) => restart(stop, model_clients)
      }

      expect view_of_server(model) == view_of_model(model)
    }
  })
}

type Steps = List<Step> where it.size <= 12

test "whichever stations are left out, the log counts each folder that only they could finish" (
  labels: [Plant; 5],
  outcome: Outcome,
  steps: Steps,
  is_kept: [Bool; 2],
) {
  // Random steps seldom repair the one damaged folder.
  repairs: List<Step> = each<List<Step>>([], [:repair(4)])
  with_server(() => {
    model = model_after(opening_steps(labels, outcome) + repairs + steps)
    var kept: List<Text> = ["s3"], warnings = List<Text>()
    for at, station in Station.all {
      count = model.outstanding_count(station)
      if is_kept[at] {
        kept.push(station.name)
      } else if count > 0 {
        warnings.push("stranded station={station.name} folders={count}")
      }
    }

    expect restart_with_stations(kept).sorted() == warnings
    expect view_of_server(model) == view_of_model(model)
  })
}

test "whatever fails, a request is carried out in full or not at all, and a confirmed one is kept" {
  set_time_limit(120s)

  // The waiting folders have the labels 2, 3 and 4. Each of these steps changes something.
  setup = opening_steps([0, 1, 2, 3, 4], :damaged) + [
    :synonym(2, 3, :plain, :plain),
    :dispute(3, :plain),
    :move(0, 2, :plain),
    :dispute_genus(2, :plain),
  ]
  step = each<Step>(
    :add(7, 5, :plain),
    :remove(1),
    :repair(4),
    :name(5, :plain),
    :name(3, :hybrid),
    :synonym(3, 5, :plain, :plain),
    :accept(2, :plain),
    :settle(3, :plain),
    :move(3, 0, :capitals),
    :unmove(0, :plain),
    :dispute_genus(4, :plain),
    :settle_genus(2, :plain),
    :report(:s2, 0, :imaged),
  )
  with_server(() => {
    var model = model_after(setup)
    before = view_of_model(model)
    expect model.take_step(step) == "OK" and view_of_model(model) != before
    reply = simulate(() => send_step(step))

    restart(:power_failure, model_clients)
    view = view_of_server(model)
    expect view == view_of_model(model) or (view == before and reply is "" | "ERR down")
  })
}
