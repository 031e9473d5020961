// Answers the requests of a user who has signed in. A change is answered only once it's on disk.
import error
import server/rules
import ./catalog
import ./protocol { Command }
import ./reply { Refusal, Reply }
import ./staff { User }
import ./state { database, State }

pub type Session { user: User }

pub fn Session.new(take user: User) -> Session { Session { user } }

pub fn Session.run(self, command: Command) -> Reply {
  match command {
    :catalog(correction) => {
      @user.check_is_archivist()
      save(state => catalog.correct(edit state, correction))
    }
  }
}

// Runs `apply` on a draft of the State, and waits until its edits are on disk.
fn save(apply: pure fn(edit State) -> Reply fails Refusal uses nothing) -> Reply {
  database.change(rules.no_caller(), (state, _) => apply(edit state)) catch error.Error(failure) {
    Log.line("can't save a change: {failure}")
    outcome = if failure.had_no_effect() { "nothing was saved" } else { "it may have been saved" }
    fail Refusal(:down, "the desk can't save now, and {outcome}")
  }
}
