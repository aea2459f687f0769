// Other writers wait for a change, so a route does its slow work first, in a read.
import error
import server/http { Request }
import ./state { database, State }

// A refusal has to wait for the write, which answers a retry with its first reply instead.
pub type Prepared<T> = ready(T) | refused(error.Error)

pub fn prepare<T: Copy + Owned>(
  request: Request,
  work: pure fn(State) -> T fails error.Error,
) -> Prepared<T> {
  done = database.read(request, work) catch e { return :refused(e) }
  :ready(done)
}

// Call this inside the write.
pub fn Prepared.get(self) -> read T {
  match self {
    :ready(done) => done
    :refused(e) => fail e
  }
}
