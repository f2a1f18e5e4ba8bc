// Scripted stations and curators, on a simulated network where every step has an exact time.
import fake_net
import system { FakeDisk }
import test_peers { send, with_peers, Client, Step }
import ./sample_clients { sign_in_line }
import ./sample_server { environment, port_number, serve }

with fake_net, Fs, Disk, FileInfo, FileControl = FakeDisk.new(), Env = environment()

// Connects at `at_ms`, signs in, and then takes `steps`.
fn client(name: Str, at_ms: Int, steps: List<Step>) -> Client {
  opening: List<Step> = [
    Step { after_ms: at_ms, action: :dial(port_number) },
    send(0, "{sign_in_line(name)}\n"),
  ]
  Client { name, steps: opening + steps }
}

fn curator(at_ms: Int, steps: List<Step>) -> Client { client("ann", at_ms, steps) }

// A station that asks for a folder as soon as it connects.
fn station(name: Str, at_ms: Int, steps: List<Step> = []) -> Client {
  client(name, at_ms, [send(0, "NEXT\n")] + steps)
}

data Delivery { station: Text, id: Text, at_ms: Int }

// Runs the clients against a server, and returns the folders that were sent, in order. `react`
// gives the steps that a station takes when it gets one.
fn run(clients: [Client], react: fn(Delivery) -> List<Step>) -> List<Delivery> {
  var deliveries = List<Delivery>()
  outcome = with_peers(
    20s,
    [],
    clients,
    (event, received) => {
      var steps = List<Step>()
      while test_peers.read_line(edit received) is some(line) {
        expect line.starts_with("OK")
        ["OK", id, _, ..] = line.utf8_lossy().words().list() else continue
        delivery = Delivery { station: event.peer, id, at_ms: event.at_ms }
        steps.append(react(delivery))
        deliveries.push(delivery)
      }

      steps
    },
    () => serve() catch e { panic("the server failed: {e}") },
  )
  expect outcome.unfinished_steps.is_empty()
  deliveries
}

fn summary(deliveries: [Delivery]) -> Text {
  deliveries.map(delivery => "{delivery.station}:{delivery.id}").join(" ")
}

test "when a dispute is closed, its folders go at once to the stations that have waited longest" {
  setup = "NAME A a a\nDISPUTE A a a\nADD a1 A a a\nADD a2 A a a\n"
  clients = [
    curator(100, [send(0, setup), send(2_150, "SETTLE A a a\n")]),
    station("s3", 500),
    station("s1", 600),
    station("s2", 700),
  ]
  deliveries = run(clients, _ => [])
  expect summary(deliveries) == "s3:a1 s1:a2"
  expect deliveries.all(delivery => 2_250 <= delivery.at_ms < 2_350)
}

test "a station that drops while it waits takes no folder, and doesn't hold up the line" {
  drop = Step { after_ms: 500, action: each<test_peers.Action>(:close, :reset, :shutdown) }
  clients = [
    station("s1", 100, [drop]),
    station("s2", 200),
    curator(750, [send(0, "ADD a A a a\n")]),
  ]
  deliveries = run(clients, _ => [])
  expect summary(deliveries) == "s2:a" and deliveries[0].at_ms < 850
}

test "a station that has stopped reading its replies doesn't hold up the line" {
  // Some of these sizes fill the connection just as the server gets to the station's NEXT.
  queries = "COUNT\n".repeat(each(1..=8) * 500)
  stop_reading = Step { after_ms: 50, action: :limit_reads(0, 1_000) }
  clients = [
    client("s1", 100, [stop_reading, send(0, "{queries}NEXT\n")]),
    station("s2", 500),
    curator(750, [send(0, "ADD a A a a\nADD b B b b\n")]),
  ]
  [delivery] = run(clients, _ => []) else panic("only s2 reads its replies")
  expect delivery.station == "s2" and delivery.at_ms < 850
}

test "a station that drops with a folder gets it back, and nobody else is given it" {
  clients = [
    station("s1", 100, [Step { after_ms: 1_000, action: :reset }]),
    station("s2", 200),
    curator(500, [send(0, "ADD a A a a\n")]),
    station("s1", 10_000),
  ]
  expect summary(run(clients, _ => [])) == "s1:a s1:a"
}

test "stations that image or report damage work through the folders once each, in order" {
  additions = ["f", "b", "d", "a", "e", "c"].map(id => "ADD {id} {id} g e\n").join("")
  clients = [
    curator(100, [send(0, additions)]),
    station("s1", 1_000),
    station("s2", 1_100),
    station("s3", 1_200),
  ]

  // Station s2 is slow, and finds every folder damaged.
  deliveries = run(clients, delivery => {
    if delivery.station == "s2" { return [send(5_000, "DAMAGED {delivery.id}\nNEXT\n")] }
    [send(1_000, "IMAGED {delivery.id}\nNEXT\n")]
  })

  expect summary(deliveries) == "s1:a s2:b s3:c s1:d s3:e s1:f"
}

test "a repaired folder goes at once to its own station, past those that have waited longer" {
  clients = [
    curator(100, [send(0, "ADD a A a a\n"), send(2_150, "REPAIRED a\n")]),
    station("s1", 500, [send(500, "DAMAGED a\nNEXT\n")]),
    station("s2", 600),
    station("s3", 1_500),
  ]
  deliveries = run(clients, _ => [])
  expect summary(deliveries) == "s1:a s1:a" and 2_250 <= deliveries[1].at_ms < 2_350
}
