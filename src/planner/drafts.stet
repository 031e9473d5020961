// Decides which copy each frame is read from, and so where the splices are. It also replaces a tape
// with another that has all that's read from it, in less time. That can't be told as the tapes are
// chosen, since it depends on which frames the other tapes supply.
//
// This is all search, and none of it is proved. `Range.read_as` checks what it proposes.
import /src/names { Id }
import /src/spans { Span }
import ./loads
import ./ranges { Range }
import ./recordings { Condition, Recording }
import ./segments { Segment }

// How many times a segment may be looked at. README.md gives this limit.
pub const usual_budget = 200_000

// Frames of the range at this index, which are read from one of its copies with no splice.
data Piece { range: Size, frames: Span, condition: Condition, supplier: Size }

// `pieces` has a list for each range, which runs forward and leaves out what's unavailable.
pub type Draft { ranges: [Range], budget: Int, pieces: List<List<Piece>> }

pub fn Draft.new(ranges: [Range], budget: Int) -> Draft {
  Draft { ranges, budget, pieces: List.filled(ranges.size, []) }
}

// Returns the segments of the range at this index, each with the one copy that it's read from, or
// with none if it's unavailable.
pub fn Draft.proposal(self, at: Size) -> List<Segment> {
  supplied = @pieces[at].map(piece => {
    Segment { frames: piece.frames, condition: piece.condition, choices: [piece.supplier] }
  })

  var proposal = supplied + @ranges[at].segments.filter(it => it.condition == :unavailable)
  proposal.sort_by_int(segment => segment.frames.start)
  proposal
}

// ## Splices

// Gives each range the fewest splices on these tapes. One that has that already is left alone, or
// its frames might move to where they take more winding.
pub fn Draft.route_on(edit self, tapes: Set<Id>) {
  for at in 0..@ranges.size {
    fresh = @route([(at, @ranges[at].frames)], (recording, _) => tapes.has(recording.tape))
      else panic("the chosen tapes miss a segment")
    current = @pieces[at]
    is_on_tapes = current.all(piece => tapes.has(@recording_of(piece).tape))
    if current.size != fresh.size or not is_on_tapes { @pieces[at] = fresh }
  }
}

// Stays with each copy for as long as possible, which reads these frames in the fewest pieces. It
// uses the copies that `allows` accepts for each segment, and returns none if one has no such copy.
fn Draft.route(
  edit self,
  wanted: [(Size, Span)],
  allows: fn(Recording, Span) -> Bool,
) -> List<Piece>? {
  var joined = List<(Size, Segment)>()
  for (range, frames) in wanted {
    recordings = @ranges[range].recordings
    for segment in @ranges[range].within(frames) {
      if segment.condition == :unavailable { continue }
      @budget -= 1
      choices = segment.choices.filter(choice => allows(recordings[choice], segment.frames))
      if choices.is_empty() { return none }
      next = Segment { frames: segment.frames, condition: segment.condition, choices }
      if joined.last() is some((last_range, last))
          and (last_range, last.frames.end) == (range, next.frames.start)
          and last.followed_by(next) is some(both) {
        joined[joined.size - 1] = (range, both)
      } else {
        joined.push((range, next))
      }
    }
  }

  // Of equal copies, this takes the one that needs the least winding.
  joined.map(((range, segment)) => {
    supplier = segment.choices.min_by(choice => @ranges[range].recordings[choice].shift())
      else panic("each segment has a choice")
    Piece { range, frames: segment.frames, condition: segment.condition, supplier }
  })
}

// ## Swaps

// Tries once to replace each tape. Returns the new tapes, or none if it replaced none.
pub fn Draft.swap_tapes(edit self) -> List<Id>? {
  shares = @pieces.join([]).group_by(piece => @recording_of(piece).tape)
  var loaded = Set.of(shares.keys()), pieces = List<Piece>(), has_swapped = false
  for tape, share in shares {
    quicker = @quicker(share, loaded) else {
      pieces += share
      continue
    }

    loaded.swap_remove(tape)
    loaded.add(@recording_of(quicker[0]).tape)
    pieces += quicker
    has_swapped = true
  }

  if not has_swapped { return none }
  @pieces = List.filled(@ranges.size, [])
  for piece in pieces.sorted_by(piece => piece.frames.start) { @pieces[piece.range].push(piece) }
  loaded.keys()
}

// Moves one tape's pieces to another tape, if that takes less time and no more splices.
fn Draft.quicker(edit self, share: [Piece], loaded: Set<Id>) -> List<Piece>? {
  played = share.sum(piece => Int(piece.frames.size()))
  wanted = share.map(piece => (piece.range, piece.frames))
  var seconds = @seconds(share, played), best: List<Piece>? = none
  for rival in @rivals(share[0]) {
    if loaded.has(rival) { continue }
    if @budget <= 0 { break }
    moved = @route(wanted, (recording, frames) => {
      recording.tape == rival
        and loads.seconds_for(played, frames.end + recording.shift()) < seconds
    })

    if moved is some(pieces) and pieces.size <= share.size {
      seconds = @seconds(pieces, played)
      best = pieces
    }
  }

  best
}

// The tapes that have this piece's first frame, beginning with the one where it's nearest.
fn Draft.rivals(self, piece: Piece) -> List<Id> {
  range = @ranges[piece.range]
  choices = range.within(piece.frames)[0].choices.sorted_by(at => range.recordings[at].shift())
  Set.of(choices.map(at => range.recordings[at].tape)).keys()
}

fn Draft.seconds(self, share: [Piece], played: Int) -> Int {
  furthest = share.map(piece => piece.frames.end + @recording_of(piece).shift()).max()
  loads.seconds_for(played, furthest else panic("a tape has a piece"))
}

fn Draft.recording_of(self, piece: Piece) -> read Recording {
  @ranges[piece.range].recordings[piece.supplier]
}
