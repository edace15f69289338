// Every write waits for its turn here. The store has a line of its own, but it throws a change away
// once another has waited 10 s for it, and a manager's can take longer than that.
import error
import server/http { Request, Response }
import server/saved_state { Edit }
import server/slots
import ./staff { Clerk, Manager }
import ./state { database, State }

// A manager's change runs by itself.
pub inline fn by_manager(
  request: Request,
  manager: Manager,
  change: Edit<State, Response>,
) -> Response {
  in_turn(:alone, () => database.write(request, manager.caller, change))
}

// Changes to products are short, and go together so that one sync of the disk can save many.
pub inline fn by_clerk(request: Request, clerk: Clerk, change: Edit<State, Response>) -> Response {
  in_turn(:shared, () => database.write(request, clerk.caller, change))
}

const room = 1 << 20  // for far more writes than can be open at once

table Turn | size: Size {
  alone    | room
  shared   | 1
}

fn in_turn<R>(turn: Turn, write: fn() -> R fails error.Error) -> R {
  slots.run_when_free_by_size("writes", turn.size, room, forever, write)
    else fail error.unavailable("the write was canceled before its turn")
}
