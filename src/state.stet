// The one machine that all connections share. A change runs on a draft, so a command that's refused
// leaves the machine as it was.
import shared_state { SharedState }
import ./machine { Machine }

pub shared port Shared = SharedState<Machine>
