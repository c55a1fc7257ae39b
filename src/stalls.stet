// A split and a new quorum are finished by jobs, which their requests wait for. A job that has no
// room only logs that and tries again, and time alone can't tell it from a slow one. So a request
// whose job has paused tries the next step itself, and sees whether there's room for it.
import error
import serving
import tasks
import server/rules
import server/saved_state { Edit }
import server/store
import ./state { database, State }

// A request has 15 s to report a stall, and that includes the step that it tries.
const longest_pause = 8s

// The store refuses a change that adds data once this much of the memory limit is in use.
const full_memory_percent = 75

// Waits until a job's work is finished and saved, or returns a 507 if it has no room. `due` returns
// the time in the job's row, until the last step removes that. Every other step sets it by
// `next_step_due`, so it also says, to a millisecond, when the job last made progress.
pub fn wait_for_job(due: pure fn(State) -> Moment?, step: Edit<State>) -> error.Error? {
  var last = try due(database.state())

  // This counts from the last step, so requests in a queue don't each wait out the same pause.
  var patience = min(last + longest_pause - Clock.now(), longest_pause)
  loop {
    if store.on_sync.wait_until(patience, () => due(database.state()) != last) {
      last = try due(database.state())
      patience = longest_pause
    } else if tasks.is_canceled() {
      fail error.new(504, "the server is stopping, and will finish when it starts again")
    } else {
      try_step(due, step) catch e {
        if e.status == 507 and due(database.state()) == last { return e }
      }

      patience = 1s
    }
  }
}

fn try_step(due: pure fn(State) -> Moment?, step: Edit<State>) {
  // When memory is that full, the store may refuse a job's step and still take ours. That would
  // keep the work crawling, and use up memory that's kept for other requests.
  if serving.lasts_past(full_memory_percent, pages: 0) and not is_disk_busy() {
    fail error.new(507, "a job is out of memory", code: "memory")
  }

  database.change(rules.no_caller(), (state, tx) => {
    if due(state) is not none { step(edit state, edit tx) }
  })
}

// An empty change waits for those that are being saved. This makes two, in case the first comes
// just as one of those ends.
fn is_disk_busy() -> Bool {
  began = Clock.monotonic()
  for _ in 0..2 {
    _ = tasks.sleep(25ms)
    database.change(rules.no_caller(), (_, _) => {})
  }

  Clock.monotonic() - began > 1s
}

// Has a 507 say that the request's own work is under way.
pub fn as_begun(refusal: error.Error) -> error.Error {
  error.with_client_message(refusal, "the work has begun, and will finish when there's room")
}
