// What the desk answers. A reply ends with its only line that begins with OK or ERR.

pub data Reply { lines: List<Text> = [], summary: Text, is_last: Bool = false }

pub fn Reply.text(self) -> Text { (@lines + ["OK {@summary}\n"]).join("\n") }

pub type Reason =
  | unknown  // There's no such command.
  | usage    // An argument is missing, left over or malformed.
  | login    // The client hasn't signed in, or couldn't.
  | denied   // The command is for archivists, or for operators.
  | missing  // What the request names isn't there.
  | status   // The order's status rules it out.
  | range    // A stretch would run past the end of its program or tape.
  | overlap  // That stretch of the tape already holds something.
  | full     // A quota is used up.
  | stale    // The quote is out of date.
  | busy     // The desk has no time for it now.
  | down     // The desk can't save, or can't tell what's saved.

pub data Refusal { reason: Reason, explanation: Text }

pub fn Refusal.new(reason: Reason, explanation: Str) -> Refusal { Refusal { reason, explanation } }

pub fn Refusal.text(self) -> Text { "ERR {@reason.name} {@explanation}\n" }
