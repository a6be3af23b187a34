// Handles one connection: it reads each line, runs it, and sends one line in reply.
import net
import shared_state
import server/listener
import ./protocol { Command }
import ./refusal { Refusal }
import ./reply { carry_out }
import ./state { Shared }
import ./status

const max_line_size = 8_192  // This has room for a full hopper, written card by card.
const max_wait_seconds = 60

pub const options: listener.Options = listener.Options {
  idle_timeout: 4h,  // A remote may lie untouched for a whole game.
  request_read_timeout: 30s,
  shutdown_timeout: 4s,
  files_per_connection: 0,
}

pub fn handle_connection(edit connection: listener.Connection) {
  loop {
    connection.mark_idle()  // A shutdown doesn't wait for a connection that is between requests.
    line = connection.read_line(max_line_size)
    reply = run_command(edit connection, protocol.parse(line)) catch Refusal(refusal) {
      // The client may be speaking another protocol, so its later lines mustn't run as commands.
      if refusal is :unknown_command { return connection.send(error_line(refusal)) }
      connection.send(error_line(refusal))
      continue
    }

    connection.send("OK {reply}\n")
  }
}

fn error_line(refusal: Refusal) -> Text { "ERR {refusal.name} {refusal.sentence}\n" }

fn run_command(edit connection: listener.Connection, command: Command) -> Text {
  match command {
    :status => current_status()
    :wait => wait_for_halt(edit connection)
    else => state.change((edit machine) => carry_out(edit machine, command))
  }
}

// This only reads, so it doesn't pay for a draft of the machine.
fn current_status() -> Text { shared_state.read(Shared, room => status.line(room.machine)) }

// Waits a second at a time, so as to notice a shutdown.
fn wait_for_halt(edit connection: listener.Connection) -> Text {
  // This comes first, since the machine could halt during the flush.
  waiter = state.begin_wait() else return current_status()
  connection.flush()
  for _ in 0..max_wait_seconds {
    if listener.is_draining() { break }
    outcome = connection.wait_for(state.started_or_halted, 1s, () => waiter.has_halt())
    if outcome is :condition_met { break }
  }

  waiter.status()
}

pub fn send_goodbye(socket: net.Conn, reason: listener.EndReason) {
  match reason {
    :full => _ = Net.write(socket, error_line(:server_full))
    :too_long => _ = Net.write(socket, error_line(:line_too_long))
    :draining | :idle | :stopped(_) | :closed | :aborted => {}
  }
}
