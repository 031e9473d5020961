// Writes a plan out for people to read.
import ./planner/parts { Part }
import ./planner/plans { Clip, Plan }
import ./reply { Reply }
import ./spans { Span }
import ./timecode

// Shows each excerpt, and under it whatever won't come back sound.
pub fn quote(plan: Plan) -> Reply {
  var lines = List<Text>()
  for clip in plan.clips {
    lines.push(heading(clip))
    for flaw in Flaw.all {
      for frames in spans.join(flawed(clip, flaw)) {
        lines.push("  {flaw.name} {frames.timecodes()}")
      }
    }
  }

  if not plan.has_fewest_tapes {
    lines.push("note fewer tapes might do, but the search was cut short")
  }

  Reply { lines, summary: "quote: {totals(plan, plan.seconds())}. CONFIRM orders it" }
}

type Flaw = damaged | unavailable

fn flaw_of(part: Part) -> Flaw? {
  source = part.source else return :unavailable
  if source.is_damaged { :damaged } else { none }
}

fn flawed(clip: Clip, flaw: Flaw) -> List<Span> {
  clip.parts.filter(part => flaw_of(part) == flaw).map(part => part.frames)
}

fn heading(clip: Clip) -> Text {
  "{clip.excerpt.label()} with margins {clip.frames.timecodes()}"
}

fn totals(plan: Plan, seconds: Int) -> Text {
  var text = "{plan.clips.size.with_noun("excerpt", "excerpts")} from {plan.loads.size.with_noun("tape", "tapes")}"
  text.add(" in {timecode.format_seconds(seconds)}")
  for flaw in Flaw.all {
    count = plan.clips.sum(clip => flawed(clip, flaw).sum(frames => Int(frames.size())))
    if count > 0 {
      text.add(", {count.with_noun("frame", "frames")} {flaw.name}")
    }
  }

  text
}
