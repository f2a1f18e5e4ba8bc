import fake_net
import system { FakeDisk }
import test_peers { send, with_peers, Step }
import ./sample_clients { token }
import ./sample_server { environment, port_number, serve }

with fake_net, Fs, Disk, FileInfo, FileControl = FakeDisk.new(), Env = environment()

// The address has to be a public one, since local and private ones aren't limited.
test "an address that keeps guessing is told to wait, but a good token still gets in" {
  var steps: List<Step> = [Step { after_ms: 100, action: :set_source("11.22.33.44") }]
  for guess in List.filled_by(31, number => "{number}") + [token("ann")] {
    steps.push(Step { after_ms: 10, action: :dial(port_number) })
    steps.push(send(0, "CURATOR {guess}\n"))
  }

  var replies = List<Text>()
  _ = with_peers(
    2s,
    [],
    [test_peers.Client { name: "stranger", steps }],
    (_, received) => {
      while test_peers.read_line(edit received) is some(line) { replies.push(line.utf8_lossy()) }
      []
    },
    () => serve() catch e { panic("the server failed: {e}") },
  )
  expect replies[..30].all(reply => reply == "ERR denied")
  expect replies[30..] == ["ERR busy", "OK ann"]
}
