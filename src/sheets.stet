// Writes a plan out for people to read.
import time
import ./footprints { Footprint }
import ./names { OrderKey }
import ./planner/loads { Load }
import ./planner/parts { Part }
import ./planner/plans { Clip, Plan }
import ./reply { Reply }
import ./spans { Span }
import ./staff { User }
import ./state { Order, State }
import ./statuses { Status }
import ./timecode
import ./warnings { Fault, Tally, Warning }

// Shows each excerpt, and under it whatever won't come back sound.
pub fn quote(plan: Plan) -> Reply {
  var lines = List<Text>()
  for clip in plan.clips {
    lines.push(heading(clip))
    for flaw in Flaw.all {
      for frames in spans.join(flawed(clip, flaw)) {
        lines.push("  {flaw.name} {frames.timecodes()}")
      }
    }
  }

  if not plan.has_fewest_tapes {
    lines.push("note fewer tapes might do, but the search was cut short")
  }

  Reply { lines, summary: "quote: {totals(plan, plan.seconds())}. CONFIRM orders it" }
}

pub fn order(state: State, user: User, number: Int) -> Reply {
  key = (user.name, number)
  sheet(state, number, state.order_of(user, number), state.status_of(key), state.kept_warnings(key))
}

// This has the status that CONFIRM gave the order, though an operator may have taken it already.
pub fn confirmation(state: State, user: User, number: Int) -> Reply {
  issued = state.order_of(user, number)
  sheet(state, number, issued, statuses.at_issue(issued.plan), kept: [])
}

// Shows the status, the order as it was issued, its warnings at DONE and its warnings now.
fn sheet(state: State, number: Int, issued: Order, status: Status, kept: [Warning]) -> Reply {
  lines = ["status {status.label()}"]
    + directions(issued.plan)
    + kept.map(warning => warning_line(warning, :past))
    + warnings.for_plan(state, issued.plan).map(warning => warning_line(warning, :present))
  Reply { lines, summary: label(number, issued) }
}

// Shows an order to the operator who took it, though another may have released it already.
pub fn job(state: State, operator: User, key: OrderKey) -> Reply {
  issued = state.orders.get(key) else panic("a job is an order")
  lines = tape_list(issued.plan.loads) + job_warnings(state, issued.plan)
  Reply { lines, summary: job_line(state, key, :taken(operator.name)) }
}

pub fn job_warnings(state: State, plan: Plan) -> List<Text> {
  footprint = warnings.footprint(state, plan)
  read_warnings(state, footprint, :damaged) + read_warnings(state, footprint, :misplaced)
}

// This isn't given the excerpts, which operators mustn't see.
fn read_warnings(state: State, footprint: Footprint, fault: Fault) -> List<Text> {
  footprint.spoiled_reads(state, fault).map(spoiled => {
    found = finding(Tally.of(spoiled.stretches), fault, :present)
    "warning read {read_name(spoiled.load_at, spoiled.read_at)} {found}"
  })
}

fn tape_list(loads: [Load]) -> List<Text> {
  var lines = List<Text>()
  for load_at, load in loads {
    lines.push("tape {load_at + 1} {load.tape}")
    for read_at, stretch in load.reads {
      lines.push("  read {read_name(load_at, read_at)} {stretch.timecodes()}")
    }
  }

  lines
}

// The tape list, and then how to reassemble each excerpt from the reads.
fn directions(plan: Plan) -> List<Text> {
  var lines = tape_list(plan.loads)
  for clip in plan.clips {
    lines.push(heading(clip))
    for part in clip.parts { lines.push("  {instruction(part, plan.loads)}") }
  }

  lines
}

pub fn label(number: Int, issued: Order) -> Text {
  "order {number} of {time.format(issued.issued)}: {totals(issued.plan, issued.seconds)}"
}

pub fn job_line(state: State, key: OrderKey, status: Status) -> Text {
  (tapes, seconds) = state.orders.read(key, issued => (issued.plan.loads.size, issued.seconds))
    else panic("a job is an order")
  work = "{tapes.with_noun("tape", "tapes")} in {timecode.format_seconds(seconds)}"
  "job {key.0} {key.1}: {work} ({status.label()})"
}

fn instruction(part: Part, loads: [Load]) -> Text {
  source = part.source else return "unavailable {part.frames.timecodes()}"
  load_at = loads.find_where(load => load.tape == source.tape) else panic("a part's tape is loaded")
  reads = loads[load_at].reads
  read_at = reads.find_where(stretch => stretch.contains(source.stretch))
    else panic("a part is inside one read")
  offset = timecode.format(source.stretch.start - reads[read_at].start)
  condition = if source.is_damaged { "damaged" } else { "sound" }
  "{condition} {part.frames.timecodes()} from read {read_name(load_at, read_at)} at +{offset}"
}

fn read_name(load_at: Size, read_at: Size) -> Text { "{load_at + 1}.{read_at + 1}" }

// A warning is of the catalog now, or of the moment when its order was captured.
table Tense | verb: Str | adverb: Str | ending: Str {
  present   | "has"     | "now "      | ""
  past      | "had"     | ""          | " when captured"
}

fn warning_line(warning: Warning, tense: Tense) -> Text {
  found = finding(warning.frames, warning.fault, tense)
  "warning excerpt {warning.excerpt} {found} on {warning.tape}{tense.ending}"
}

fn finding(frames: Tally, fault: Fault, tense: Tense) -> Text {
  count = frames.count.with_noun("frame", "frames")
  "{frames.extent.timecodes()} {tense.verb} {count} {tense.adverb}{fault.name}"
}

type Flaw = damaged | unavailable

fn flaw_of(part: Part) -> Flaw? {
  source = part.source else return :unavailable
  if source.is_damaged { :damaged } else { none }
}

fn flawed(clip: Clip, flaw: Flaw) -> List<Span> {
  clip.parts.filter(part => flaw_of(part) == flaw).map(part => part.frames)
}

fn heading(clip: Clip) -> Text {
  "{clip.excerpt.label()} with margins {clip.frames.timecodes()}"
}

fn totals(plan: Plan, seconds: Int) -> Text {
  var text = "{plan.clips.size.with_noun("excerpt", "excerpts")} from {plan.loads.size.with_noun("tape", "tapes")}"
  text.add(" in {timecode.format_seconds(seconds)}")
  for flaw in Flaw.all {
    count = plan.clips.sum(clip => flawed(clip, flaw).sum(frames => Int(frames.size())))
    if count > 0 {
      text.add(", {count.with_noun("frame", "frames")} {flaw.name}")
    }
  }

  text
}
