// The stored data, and the rules that every change to it has to pass.
import error
import server/http
import server/saved_state { Tx }
import server/store
import ./board { Board }
import ./drafts { Drafts }
import ./roles

pub type State { pub board: Board = Board(), pub drafts: Drafts = Drafts() }
pub State is store.Tables

pub const database = saved_state.Database<State>.new()

// The only way that traders' routes reach the stored data. It doesn't hand them the drafts.
pub fn read_board<T: Copy + Owned>(
  request: http.Request,
  reply: pure fn(Board) -> T fails error.Error,
) -> T {
  database.read(request, state => reply(state.board))
}

// For the routes that work out a release or hold a bundle. Revising an outage that lasts for years
// can change thousands of bulletins, and they all have to be saved in one change. A change of plant
// has the same limits by its own route as in a bundle.
pub const releasing = http.Options { cpu: 25s, memory: 1 << 30 }

pub State is saved_state.Stored {
  keeps_members = true

  // If a rule is broken, nothing is saved. state.tests, board.tests and drafts.tests break each
  // on purpose.
  fn rules(before: State, after: State, edit tx: Tx) {
    State { board, drafts } = after  // A new field won't compile until it's listed here.

    by_officer = tx.role >= roles.duty_officer or board.is_unchanged_since(before.board)
    tx.guard_rule("only a duty officer changes what traders see", by_officer)

    history_kept =
      tx.keeps_rule("what's published is never changed", board.keeps_history_of(before.board))
    proved require history_kept

    is_one_release =
      tx.keeps_rule("a change is one release", board.is_one_release_after(before.board))
    proved require is_one_release

    stays_private = tx.keeps_rule(
      "writing a draft publishes nothing",
      drafts.has_none_written_since(before.drafts) or board.is_unchanged_since(before.board),
    )
    proved require stays_private

    tx.guard_rule("no loss is negative", board.has_no_negative_loss_after(before.board))
    tx.guard_rule("the losses add up", board.adds_up_after(before.board))

    // These never run. They're proved for every route, and proofs/views.stet says what follows.
    if not tx.skips_proof {
      proved require board.only_adds_to(before.board)
      proved require if before.board.is_sound() { board.is_sound() }
      proved require board.keeps_units_in_outage(before.board)
      proved require board.has_units_of_new_outages(before.board)
      proved require board.revises_none_twice(before.board)
    }
  }
}
