// Clients that close their sending side and go on reading, as they do when a file is piped in.
import fake_net
import system { FakeDisk }
import test_peers { with_peers, Step }
import ./sample_clients { sign_in_line }
import ./sample_server { environment, port_number, serve }

with fake_net, Fs, Disk, FileInfo, FileControl = FakeDisk.new(), Env = environment()

const ann = "{sign_in_line("ann")}\n"
const s1 = "{sign_in_line("s1")}\n"

// Pipes each input to the server in turn, on a connection of its own, and returns all that each got
// back. The server has to close every one of them, with no reset.
fn pipe(inputs: [[u8]]) -> List<Text> {
  clients = List.filled_by(inputs.size, number => {
    steps: List<Step> = [
      Step { after_ms: 100 + number * 2_000, action: :dial(port_number) },
      Step { after_ms: 0, action: :send(inputs[number]) },
      Step { after_ms: 0, action: :shutdown },
    ]
    test_peers.Client { name: "{number}", steps }
  })

  var outputs = List<Text>()
  _ = with_peers(
    2s * inputs.size,
    [],
    clients,
    (event, received) => {
      expect event.kind is not :reset
      if event.kind is :ended { outputs.push(received.utf8_lossy()) }
      []
    },
    () => serve() catch e { panic("the server failed: {e}") },
  )
  expect outputs.size == inputs.size
  outputs
}

test "an import's last line is refused aloud if it has no newline" {
  (ending, reply, folder) = each(
    ("", "ERR unfinished", "ERR missing"),
    ("\n", "OK", "OK F2 waiting - Poaceae Poa bulbosa = Poaceae Poa bulbosa"),
  )
  import_file = "{ann}ADD F1 Poaceae Poa annua\nADD F2 Poaceae Poa bulbosa{ending}"
  expect pipe([import_file, "{ann}FOLDER F2\n"]) == ["OK ann\nOK\n{reply}\n", "OK ann\n{folder}\n"]
}

test "a report with no newline is refused, and its folder is sent again" {
  sent = "OK s1\nOK F1 Poaceae Poa annua = Poaceae Poa annua\n"
  expect pipe(["{ann}ADD F1 Poaceae Poa annua\n", "{s1}NEXT 0\nIMAGED F1", "{s1}NEXT 0\n"])
    == ["OK ann\nOK\n", "{sent}ERR unfinished\n", sent]
}

test "a sign-in with no newline is refused, and a client that sent nothing gets nothing" {
  expect pipe([ann.trim(), s1.trim(), ""]) == ["ERR unfinished\n", "ERR unfinished\n", ""]
}

test "a station that closes while NEXT waits gets no reply, even to half a line after it" {
  expect pipe(["{s1}NEXT\n{each("", "IMAG")}"]) == ["OK s1\n"]
}

test "a browser's request gets no reply" {
  expect pipe(["POST / HTTP/1.1\r\nHost: a\r\n\r\nADD F1"]) == [""]
}

// ## Any input, cut anywhere

test "wherever input is cut, each line that was begun gets a reply, and only whole ones count" {
  ending = each("\n", "\r\n")
  lines = [ann.trim(), "ADD F1 A b ë", "ADD F2 A", " ADD F3 A b cd", "REMOVE F1 "]
  replies = ["OK ann\n", "OK\n", "ERR bad\n", "OK\n", "OK\n"]
  waiting_after = [0, 0, 1, 1, 2, 1]

  input = lines.map(line => "{line}{ending}").join("")
  sent = input.bytes[..each(0..=input.size)]
  whole_lines = sent.count(byte => byte == '\n')
  last_reply = if sent.last() is none | some('\n') { "" } else { "ERR unfinished\n" }
  expect pipe([sent, "{ann}COUNT\n"]) == [
    replies[..whole_lines].join("") + last_reply,
    "OK ann\nOK waiting={waiting_after[whole_lines]} held=0 out=0 imaged=0 damaged=0\n",
  ]
}

test "an unfinished line is too long exactly when it would be with its newline" {
  (opening, greeting) = each(("", ""), (ann, "OK ann\n"))
  size = each(1_022..=1_027)
  line = "{"a".repeat(size)}{each("", "\r")}"
  reply = if size > 1_024 { "ERR long" } else { "ERR unfinished" }
  expect pipe(["{opening}{line}"]) == ["{greeting}{reply}\n"]
}
