// Writes a plan out for people to read.
import time
import ./planner/loads { Load }
import ./planner/parts { Part }
import ./planner/plans { Clip, Plan }
import ./reply { Reply }
import ./spans { Span }
import ./state { Order }
import ./timecode

// Shows each excerpt, and under it whatever won't come back sound.
pub fn quote(plan: Plan) -> Reply {
  var lines = List<Text>()
  for clip in plan.clips {
    lines.push(heading(clip))
    for flaw in Flaw.all {
      for frames in spans.join(flawed(clip, flaw)) {
        lines.push("  {flaw.name} {frames.timecodes()}")
      }
    }
  }

  if not plan.has_fewest_tapes {
    lines.push("note fewer tapes might do, but the search was cut short")
  }

  Reply { lines, summary: "quote: {totals(plan, plan.seconds())}. CONFIRM orders it" }
}

// Shows the tape list, and then how to reassemble each excerpt from the reads.
pub fn order(number: Int, issued: Order) -> Reply {
  plan = issued.plan
  var lines = List<Text>()
  for load_at, load in plan.loads {
    lines.push("tape {load_at + 1} {load.tape}")
    for read_at, stretch in load.reads {
      lines.push("  read {read_name(load_at, read_at)} {stretch.timecodes()}")
    }
  }

  for clip in plan.clips {
    lines.push(heading(clip))
    for part in clip.parts { lines.push("  {instruction(part, plan.loads)}") }
  }

  Reply { lines, summary: label(number, issued) }
}

pub fn label(number: Int, issued: Order) -> Text {
  "order {number} of {time.format(issued.issued)}: {totals(issued.plan, issued.seconds)}"
}

fn instruction(part: Part, loads: [Load]) -> Text {
  source = part.source else return "unavailable {part.frames.timecodes()}"
  load_at = loads.find_where(load => load.tape == source.tape) else panic("a part's tape is loaded")
  reads = loads[load_at].reads
  read_at = reads.find_where(stretch => stretch.contains(source.stretch))
    else panic("a part is inside one read")
  offset = timecode.format(source.stretch.start - reads[read_at].start)
  condition = if source.is_damaged { "damaged" } else { "sound" }
  "{condition} {part.frames.timecodes()} from read {read_name(load_at, read_at)} at +{offset}"
}

fn read_name(load_at: Size, read_at: Size) -> Text { "{load_at + 1}.{read_at + 1}" }

type Flaw = damaged | unavailable

fn flaw_of(part: Part) -> Flaw? {
  source = part.source else return :unavailable
  if source.is_damaged { :damaged } else { none }
}

fn flawed(clip: Clip, flaw: Flaw) -> List<Span> {
  clip.parts.filter(part => flaw_of(part) == flaw).map(part => part.frames)
}

fn heading(clip: Clip) -> Text {
  "{clip.excerpt.label()} with margins {clip.frames.timecodes()}"
}

fn totals(plan: Plan, seconds: Int) -> Text {
  var text = "{plan.clips.size.with_noun("excerpt", "excerpts")} from {plan.loads.size.with_noun("tape", "tapes")}"
  text.add(" in {timecode.format_seconds(seconds)}")
  for flaw in Flaw.all {
    count = plan.clips.sum(clip => flawed(clip, flaw).sum(frames => Int(frames.size())))
    if count > 0 {
      text.add(", {count.with_noun("frame", "frames")} {flaw.name}")
    }
  }

  text
}
