// Handles one connection. A request that changes something gets its reply once that's on disk.
import error
import net
import tasks
import server/listener
import server/rules
import server/saved_state
import ./access { Client, Seats, Tokens }
import ./commands
import ./protocol { Request }
import ./refusal { Refusal }
import ./saving
import ./state { database, State }
import ./waiting

const max_line_size = 1_024

pub const options: listener.Options = listener.Options {
  request_read_timeout: 30s,
  shutdown_timeout: 4s,
  files_per_connection: 0,
  // An edit to a genus takes time in proportion to its size, and mustn't be stopped for that.
  limits: tasks.Limits { cpu: :per_slice(forever) },
}

pub fn handle_connection(edit connection: listener.Connection, tokens: Tokens) {
  client = {
    (role, token) = protocol.parse_sign_in(next_line(edit connection))
    tokens.identify(connection.socket, role, token)
  } catch Refusal(reason) {
    return connection.send("ERR {reason.name}\n")
  }

  seat = if client.role is :station { Seats.occupy(client.name) } else { none }
  if client.role is :station and seat is none { return connection.send("ERR busy\n") }

  // A folder may take hours to photograph. TCP keepalive drops a client that has died.
  connection.idle_timeout = forever
  connection.send("OK {client.name}\n")
  answer_requests(edit connection, client)
}

fn answer_requests(edit connection: listener.Connection, client: Client) {
  // Every request that's carried out was read from a line that had its newline.
  claim before protocol.parse(line) { last listener.Connection.read_line returned line }
  claim before respond(_, _, request) { last protocol.parse returned request }

  loop {
    reply = {
      request = protocol.parse(next_line(edit connection))
      respond(edit connection, client, request)
    } catch e {
      match e {
        Refusal(:unfinished) => return connection.send("ERR unfinished\n")
        // The client may be speaking another protocol, so its later lines mustn't run as commands.
        Refusal(:unknown) => return connection.send("ERR unknown\n")
        Refusal(reason) => "ERR {reason.name}"
        error.Error(failure) => {
          Log.line("can't save a change: {failure}")
          return connection.send("ERR down\n")
        }
        listener.EndReason(reason) => fail reason
      }
    }

    connection.send("{reply}\n")
  }
}

// A line that the client closed in the middle of may have been cut short, so it's refused.
fn next_line(edit connection: listener.Connection) -> List<u8> {
  connection.mark_idle()  // A shutdown doesn't wait for a connection that is between requests.
  connection.read_line(max_line_size) catch :closed {
    if connection.buffered_size() == 0 { fail listener.EndReason.closed }

    // The listener allows a byte over the limit until the line ends, in case it's a CR.
    begun = connection.buffered().strip_suffix("\r") else connection.buffered()
    if begun.size > max_line_size { fail listener.EndReason.too_long }
    fail Refusal.unfinished
  }
}

fn respond(edit connection: listener.Connection, client: Client, request: Request) -> Text {
  // Only a curator edits the herbarium, and a station takes and reports folders only as itself.
  claim before commands.apply(_, _) { client.role is :curator }
  claim before State.hand_out(_, station) { client.role is :station and station == client.name }
  claim before State.report(_, _, station, _) { client.role is :station and station == client.name }

  // An edit or a report is confirmed only after the store has saved it.
  claim if succeeds and request is :edit_herbarium(_) | :report(_, _) {
    saved_state.Database.change returned _
  }

  match request {
    :query(query) => commands.answer(database.state(), query)
    :edit_herbarium(change) => {
      client.check_role(:curator)
      saving.save_edit(change)
      waiting.wake_stations()
      "OK"
    }
    :next(timeout) => {
      client.check_role(:station)
      waiting.next_folder(edit connection, client.name, timeout) else "NONE"
    }
    :report(id, outcome) => {
      client.check_role(:station)
      database.change(rules.no_caller(), (state, _) => state.report(id, client.name, outcome))
      "OK"
    }
  }
}

pub fn send_goodbye(socket: net.Conn, reason: listener.EndReason) {
  match reason {
    :full => _ = Net.write(socket, "ERR full\n")
    :too_long => _ = Net.write(socket, "ERR long\n")
    :draining | :idle | :stopped(_) | :closed | :aborted => {}
  }
}
