// Keeps other writes from spoiling a slow release. Once a write has waited 10 s for the store, the
// store lets it go first, and throws away the change that was running. So while a release is being
// worked out, the others wait here instead.
import error
import semaphore
import tasks
import server/http { Response }

// A release holds the only permit.
pub locked port Turn = semaphore.Semaphore

// Runs a write that publishes, once the releases that came first are done. Only its own limits can
// then stop it, and not the request's deadline, which other callers could use up.
pub fn as_release(write: fn() -> Response fails error.Error) -> Response {
  tasks.uncanceled(forever, () => semaphore.with_permit(Turn, () => {
    // A shutdown can't cancel this either, so it would wait for the whole queue.
    if http.is_draining() { fail error.unavailable("the server is shutting down") }
    write()
  })) catch tasks.CancelReason(_) {
    panic("nothing cancels the wait")
  }
}

// A write that's under way looks for a release this often, so most end before their first look.
const look_interval = 1s

// It's canceled if the release then lasts this much longer, which an ordinary one doesn't. The two
// times together have to stay well under the 10 s after which the store would let the write in.
const patience = 3s

// For every other write. It doesn't hold the permit, or someone who guesses passwords could keep a
// release waiting. So a release may begin meanwhile, and if that's slow, this write is canceled.
pub fn between_releases(write: fn() -> Response fails error.Error) -> Response {
  if not is_free_within(forever) { fail error.unavailable("a release is being worked out") }

  tasks.cancel_when(
    write,
    () => while tasks.sleep(look_interval) is :woke and is_free_within(patience) {},
  )
}

fn is_free_within(timeout: Duration) -> Bool {
  semaphore.with_permit(Turn, timeout, () => true) catch _ { false }
}
