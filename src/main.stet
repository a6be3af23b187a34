// dealer --listen HOST:PORT [--pockets N] [--card-time DURATION]
//
// Simulates a card dealing machine, for its remotes to call over TCP. README.md has the protocol.
import cli
import net
import shared_state
import tasks
import server/listener
import ./completion
import ./deal { Deal }
import ./machine { Machine }
import ./reply
import ./room { Room }
import ./secrecy
import ./sorter { PocketCount }
import ./state { Shared }
import ./talk

// Only a command changes or gives out the cards, or begins or ends a game, so nothing gets round
// the proofs about commands.
claim never uses Machine.declare except [reply.carry_out]
claim never uses Machine.load except [reply.carry_out]
claim never uses Machine.remove except [reply.carry_out]
claim never uses Machine.unload except [reply.carry_out]
claim never uses Machine.clear_jam_and_lose_card except [reply.carry_out]
claim never uses Machine.start except [reply.carry_out]
claim never uses Deal.take_hand except [reply.carry_out]
claim never uses Deal.draw except [reply.carry_out]
claim never uses Machine.end_play except [reply.carry_out]

// Simulates a card dealing machine.
data Options is cli.Cli {
  listen: net.Address,         // where remotes connect
  pockets: PocketCount = 4,    // how many sorting pockets it has
  card_time: Duration = 20ms,  // how long it takes to move one card
}

// The exit code is 2 for a bad option, and 1 for any other failure.
fn main() {
  options = cli.read<Options>("dealer")
  with Shared = shared_state.new(Room(Machine(options.pockets)), Room.visit_tables) {
    has_listened = listener.serve(
      options.listen.host,
      options.listen.port,
      talk.options,
      port => Console.line("listening on {options.listen.line_with_port(port)}"),
      connection => talk.handle_connection(edit connection),
      talk.send_goodbye,
      background: () => state.run_motor(options.card_time),
    )
    if not has_listened { tasks.quit(1) }
  }
}
