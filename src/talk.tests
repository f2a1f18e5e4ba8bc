// Clients that close their sending side and go on reading, as they do when a file is piped in.
import fake_net
import system { FakeDisk }
import test_peers { with_peers, Step }
import ./sample_server { environment, port_number, serve }

with fake_net, Fs, Disk, FileInfo, FileControl = FakeDisk.new(), Env = environment()

const ann = "CURATOR the-secret-token-of-ann\n"
const s1 = "STATION the-secret-token-of-s1\n"

// Pipes each input to the server in turn, on a connection of its own, and returns all that each got
// back. The server has to close every one of them, with no reset.
fn pipe(inputs: [[u8]]) -> List<Text> {
  clients = List.filled_by(inputs.size, number => {
    steps: List<Step> = [
      Step { after_ms: 100 + number * 2_000, action: :dial(port_number) },
      Step { after_ms: 0, action: :send(inputs[number]) },
      Step { after_ms: 0, action: :shutdown },
    ]
    test_peers.Client { name: "{number}", steps }
  })

  var outputs = List<Text>()
  _ = with_peers(
    2s * inputs.size,
    [],
    clients,
    (event, received) => {
      expect event.kind is not :reset
      if event.kind is :ended { outputs.push(received.utf8_lossy()) }
      []
    },
    () => serve() catch e { panic("the server failed: {e}") },
  )
  expect outputs.size == inputs.size
  outputs
}

test "an import's last line is refused aloud if it has no newline" {
  (ending, reply, folder) = each(
    ("", "ERR unfinished", "ERR missing"),
    ("\n", "OK", "OK F2 waiting - Poaceae Poa bulbosa = Poaceae Poa bulbosa"),
  )
  import_file = "{ann}ADD F1 Poaceae Poa annua\nADD F2 Poaceae Poa bulbosa{ending}"
  expect pipe([import_file, "{ann}FOLDER F2\n"]) == ["OK ann\nOK\n{reply}\n", "OK ann\n{folder}\n"]
}

test "a report with no newline is refused, and its folder is sent again" {
  sent = "OK s1\nOK F1 Poaceae Poa annua = Poaceae Poa annua\n"
  expect pipe(["{ann}ADD F1 Poaceae Poa annua\n", "{s1}NEXT 0\nIMAGED F1", "{s1}NEXT 0\n"])
    == ["OK ann\nOK\n", "{sent}ERR unfinished\n", sent]
}

test "a sign-in with no newline is refused, and a client that sent nothing gets nothing" {
  expect pipe([ann.trim(), s1.trim(), ""]) == ["ERR unfinished\n", "ERR unfinished\n", ""]
}

test "a station that closes while NEXT waits gets no reply, even to half a line after it" {
  expect pipe(["{s1}NEXT\n{each("", "IMAG")}"]) == ["OK s1\n"]
}

test "a browser's request gets no reply" {
  expect pipe(["POST / HTTP/1.1\r\nHost: a\r\n\r\nADD F1"]) == [""]
}
