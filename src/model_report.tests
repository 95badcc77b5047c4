// A slow, plain way to turn a stream's best readings into a report, written from NOTES.md and
// README.md. All that it shares with the decoder is the code for single blocks, which is proved.
import ./block { BlockCode }
import ./helpers { edit_distance, with_dropped, with_extra }
import ./model { Segment, best_readings, payload_of }
import ./report { CertainBlock, Part, Repair, Report, UncertainBlock }
import ./slip { Slip }
import ./span { Span }

// A block has one segment from each best reading, in the readings' order.
type Slot = block(List<Segment>) | lost(Span)

pub data Model { code: BlockCode, marker: [Bool], received: [Bool] }

// The rules don't say which best reading a report takes its spans and repairs from, so this returns
// a report for each. Their candidates are sorted.
pub fn Model.allowed_reports(self) -> List<Report> { @allowed_reports_given(@row_blocks()) }

// The reports that are allowed if these bits fit better than `rival`, which has them flipped.
pub fn Model.allowed_reports_in_win(self, rival: Model) -> List<Report> {
  @allowed_reports_given(@row_blocks() + rival.row_blocks())
}

fn Model.allowed_reports_given(self, row_blocks: [RowBlock]) -> List<Report> {
  if @received.is_empty() { return [Report { parts: [], repairs: [] }] }
  readings = best_readings(@code, @marker, @received)
  slots = line_up(readings, @received.size)
  List.filled_by(readings.size, chosen => {
    parts = List.filled_by(slots.size, index => @part_at(slots, index, chosen))
    @report_from(parts, slots, row_blocks)
  })
}

// The reports that are allowed if the best readings of `rival`, which has the flipped bits, are
// just as good. There's one for each choice of a reading from each way up.
pub fn Model.allowed_reports_in_tie(self, rival: Model) -> List<Report> {
  if @received.is_empty() { return [Report { parts: [], repairs: [] }] }
  own_readings = best_readings(@code, @marker, @received)
  readings = own_readings + best_readings(@code, @marker, rival.received)
  slots = line_up(readings, @received.size)
  rival_verdicts = rival.verdicts(slots, own_readings.size, readings.size)
  row_blocks = @row_blocks() + rival.row_blocks()

  var reports = List<Report>()
  for own in @verdicts(slots, 0, own_readings.size) {
    for other in rival_verdicts {
      parts = List.filled_by(slots.size, at => compared(slots[at], own[at], other[at]))
      reports.push(@report_from(parts, slots, row_blocks))
    }
  }

  reports
}

// If any part is in doubt, this checks the others against the rows. Then it lists the repairs.
fn Model.report_from(
  self,
  take parts: List<Part>,
  slots: [Slot],
  row_blocks: [RowBlock],
) -> Report {
  if parts.any(part => part is not :certain(_)) {
    for at, slot in slots {
      parts[at] = checked_against_rows(parts[at], slot, row_blocks)
    }
  }

  Report { parts, repairs: @repairs(parts) }
}

fn checked_against_rows(part: Part, slot: Slot, row_blocks: [RowBlock]) -> Part {
  (:certain(found), :block(segments)) = (part, slot) else return part
  var candidates = Set.of([found.payload])
  for other in row_blocks {
    if max(found.span.start, other.start) < min(found.span.end, other.end) {
      candidates.add(other.payload)
    }
  }

  if candidates.size == 1 { part } else { uncertain_over(segments, candidates.keys()) }
}

// What the readings from index `first` up to `end` say of the slots, with each as the chosen one.
fn Model.verdicts(self, all_slots: [Slot], first: Int, end: Int) -> Set<List<Part>> {
  slots = all_slots.map(slot => match slot {
    :block(segments) => Slot.block(copy segments[first..end])
    :lost(stretch) => Slot.lost(stretch)
  })

  var verdicts = Set<List<Part>>()
  for chosen in 0..end - first {
    verdicts.add(List.filled_by(slots.size, index => @part_at(slots, index, chosen)))
  }

  verdicts
}

// What a tie makes of a slot, given what each way up says of it.
fn compared(slot: Slot, own: Part, rival: Part) -> Part {
  :block(segments) = slot else return own
  var candidates = Set<List<Bool>>()
  for part in [own, rival] {
    if part is :certain(found) { candidates.add(found.payload) }
    if part is :uncertain(found) { candidates.extend(found.candidates) }
  }

  if own is :certain(_) and rival is :certain(_) and candidates.size == 1 { return own }
  uncertain_over(segments, candidates.keys())
}

data RowBlock { start: Int, end: Int, payload: List<Bool> }

pub fn Model.has_row(self) -> Bool { not @row_blocks().is_empty() }

// Reads three payloads from each bit, and keeps them if encoding them gives the same bits back.
fn Model.row_blocks(self) -> List<RowBlock> {
  period = @code.size() + @marker.size
  var found = List<RowBlock>()
  for first in 0..@received.size {
    row = @received.slice(first, first + 2 * period + @code.size()) else break
    blocks = [first, first + period, first + 2 * period].filter_map(start => {
      end = start + @code.size()
      payload_of(@code, @received[start..end]).map(payload => RowBlock { start, end, payload })
    })

    if blocks.map(one => @encoded(one.payload)).join(@marker) == row { found.extend(blocks) }
  }

  found
}

fn Model.encoded(self, payload: [Bool]) -> List<Bool> {
  @code.encode(payload) catch _ { panic("a payload fills its block") }
}

// Cuts the stream at the block starts that all the readings share.
fn line_up(readings: [List<Segment>], size: Int) -> List<Slot> {
  unmarked = readings.map(reading => reading.filter(segment => segment.kind != :marker))
  starts = unmarked[0]
    .map(segment => segment.start)
    .filter(start => unmarked.all(segments => segments.any(segment => segment.start == start)))

  var slots = List<Slot>()
  for index, start in starts {
    next = starts.get(index + 1) else size + 1
    rivals = unmarked.map(segments => segments.filter(segment => start <= segment.start < next))
    count = rivals[0].size
    if rivals.all(
      segments => segments.size == count and segments.all(segment => segment.kind == :block)
    ) {
      for n in 0..count { slots.push(:block(rivals.map(segments => segments[n]))) }
    } else {
      slots.push(:lost(Span { start, end: min(next, size) }))
    }
  }

  slots
}

// What the readings alone say of a slot, if its span is taken from the chosen one.
fn Model.part_at(self, slots: [Slot], index: Int, chosen: Int) -> Part {
  segments = match slots[index] {
    :lost(stretch) => return :lost(stretch)
    :block(rivals) => rivals
  }

  own = segments[chosen]
  before = slots.get(index - 1)
  after = slots.get(index + 1)
  is_beside_loss = before is some(:lost(_)) or after is some(:lost(_))
  is_beside_garble = (before is some(:block(earlier))
      and @is_garbled(earlier[chosen].end, own.start))
    or (after is some(:block(later)) and @is_garbled(own.end, later[chosen].start))
  is_doubted = is_beside_loss or (is_beside_garble and own.end - own.start != @code.size())

  answers = Set.of(Set.of(segments).map(segment => payload_of(@code, segment.of(@received)))).keys()
  if answers is [some(payload)] and not is_doubted {
    return :certain(CertainBlock { span: Span { start: own.start, end: own.end }, payload })
  }

  uncertain_over(segments, answers.filter_map(answer => answer))
}

fn uncertain_over(segments: [Segment], candidates: [List<Bool>]) -> Part {
  start = segments.map(segment => segment.start).min() else panic("there's always a reading")
  end = segments.map(segment => segment.end).max() else panic("there's always a reading")
  :uncertain(UncertainBlock { span: Span { start, end }, candidates: candidates.sorted() })
}

fn Model.is_garbled(self, start: Int, end: Int) -> Bool {
  edit_distance(@marker, @received[start..end]) > 1
}

fn Model.repairs(self, parts: [Part]) -> List<Repair> {
  var found = List<Repair>()
  for index, part in parts {
    if part is :certain(current) {
      if parts.get(index - 1) is some(:certain(previous)) {
        between = Span { start: previous.span.end, end: current.span.start }
        if @is_garbled(between.start, between.end) { found.push(:garbled_marker(between)) }
        if @first_slip(@marker, between) is some(one) { found.push(:in_marker(one)) }
      }

      sent = @encoded(current.payload)
      if @first_slip(sent, current.span) is some(one) { found.push(:in_block(one)) }
    }
  }

  found
}

// Tries every slip in turn, for the first that would have turned `sent` into the bits of a span.
fn Model.first_slip(self, sent: [Bool], extent: Span) -> Slip? {
  arrived = @received[extent.start..extent.end]
  for at in 0..=sent.size {
    if at < sent.size and with_dropped(sent, at) == arrived {
      return Slip { kind: :dropped, at: extent.start + at, bit: sent[at] }
    }

    for bit in [false, true] {
      if with_extra(sent, at, bit) == arrived {
        return Slip { kind: :extra, at: extent.start + at, bit }
      }
    }
  }

  none
}
