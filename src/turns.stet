// Keeps other writes from spoiling a slow release. Once a write has waited 10 s for the store, the
// store lets it go first, and throws away the change that was running. So while a release is being
// worked out, the others wait here instead.
import error
import semaphore
import tasks
import server/http { Response }

// A release holds the only permit.
pub locked port Turn = semaphore.Semaphore

// Waits for the releases that came first. Only its own limits can then stop this one, and not the
// request's deadline, which other callers could use up.
pub fn release(write: fn() -> Response fails error.Error) -> Response {
  tasks.uncanceled(forever, () => semaphore.with_permit(Turn, () => {
    // A shutdown can't cancel this either, so it would wait for the whole queue.
    if http.is_draining() { fail error.unavailable("the server is shutting down") }
    write()
  })) catch tasks.CancelReason(_) {
    panic("nothing cancels the wait")
  }
}

// For every other write. It doesn't hold the permit, or someone who guesses passwords could keep a
// release waiting. So a release may begin meanwhile, and if that's slow, this write is canceled.
pub fn between_releases(write: fn() -> Response fails error.Error) -> Response {
  if not is_free_within(forever) { fail error.unavailable("a release is being worked out") }

  tasks.cancel_when(write, () => while tasks.sleep(1s) is :woke and is_free_within(3s) {})
}

fn is_free_within(timeout: Duration) -> Bool {
  semaphore.with_permit(Turn, timeout, () => true) catch _ { false }
}
