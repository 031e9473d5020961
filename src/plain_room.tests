// A plain model of the tape room, and random requests to put to it. It works from what CONFIRM
// printed, and shares no code with the desk.
import random
import ./plain_archive { Archive, counted }

// `status` and the `kept` warnings are as they're printed.
pub data Job { owner: Text, number: Int, sheet: Text, status: Text, kept: List<Text> }

fn Job.name(self) -> Text { "{@owner} {@number}" }

fn Job.line(self) -> Text {
  totals = @sheet.cut_text("\nOK ").1?.cut_text(" from ").1 else panic("not an order: {@sheet}")
  "job {@name()}: {totals.cut(',').0} ({@status})"
}

// Every order that there has been, as they were confirmed.
pub data Room { jobs: List<Job> = [] }

// Returns the reply that an operator has to get, or just the first two words of a refusal.
pub fn Room.answer(edit self, archive: Archive, operator: Str, request: Str) -> Text {
  if request == "QUEUE" {
    open = @jobs.filter(job => job.status != "done" and job.status != "cancelled")
    return (open.map(job => job.line()) + ["OK {open.size} listed"]).join("\n")
  }

  mine = "taken by {operator}"
  held = @jobs.find_where(job => job.status == mine)
  (verb, name) = request.cut(' ')
  found = if name is none {
    held else @jobs.find_where(job => job.status == "waiting")
  } else {
    @jobs.find_where(job => name == job.name())
  }

  at = found else return "ERR missing"
  edit job = @jobs[at]
  match verb {
    "TAKE" if job.status == "waiting" and held is not none => return "ERR full"
    "TAKE" if job.status == "waiting" or job.status == mine => {
      job.status = mine
      return "{archive.job_today(job.sheet)}\nOK {job.line()}"
    }
    "DONE" if job.status == mine => {
      job.status = "done"
      job.kept = archive.warnings_to_keep(job.sheet)
      return (archive.read_warnings(job.sheet) + ["OK {job.line()}"]).join("\n")
    }
    "RELEASE" if job.status.starts_with("taken") => job.status = "waiting"
    else => return "ERR status"
  }

  "OK {job.line()}"
}

// Returns the reply to TAPE, for a tape whose copies fit on one page.
pub fn Room.tape(self, archive: Archive, name: Str, is_operator: Bool, tape: Str) -> Text {
  var lines = archive.lines_of(tape) else return "ERR missing there's no tape {tape}"
  var listed = 0, left_out = 0
  for job in @jobs {
    if job.status != "waiting" and not job.status.starts_with("taken") { continue }
    if not is_operator and job.owner != name { continue }
    tape_list = job.sheet.lines().filter(line => line.starts_with("tape "))
    if not tape_list.any(line => line.ends_with(" {tape}")) { continue }
    if listed == 50 {
      left_out += 1
    } else {
      listed += 1
      lines.push(job.line())
    }
  }

  rest = if left_out == 0 { "" } else { ", {counted(left_out, "job")} left out" }
  (lines + ["OK {lines.size} listed{rest}"]).join("\n")
}

// Most requests name an order that's still open, and a few name one that isn't there.
pub fn Room.random_request(self, edit rng: random.Rng) -> Text {
  likely = @jobs.filter(job => job.status.starts_with("taken") or rng.below(4) == 0)
  name = rng.choice(likely.map(job => job.name())) else "asha {rng.below(3)}"
  match rng.below(8) {
    0 => "QUEUE"
    1 | 2 => "TAKE"
    3 | 4 => "TAKE {name}"
    5 => "RELEASE {name}"
    else => "DONE {name}"
  }
}
