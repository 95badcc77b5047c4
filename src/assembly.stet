// Puts messages together from their found packets.
//
// Packets with one label nearly always belong to one message. But two messages' checks can match by
// chance, and so can a damaged packet's, so if one choice of packets fails, others are tried.

import ./finder { Sighting }
import ./frame { Label, PieceSize }
import ./reception { Delivery, FoundPacket, Message, Outcome }
import ./spares { Curve, Share }

// There can be far too many choices to try them all. It takes 256 at most to leave out one share.
const max_choices = 1024

// The sightings have to be in the capture's order.
pub fn messages_in(sightings: [Sighting], piece_size: PieceSize) -> List<Message> {
  claim are_labeled_by(result, sightings)

  var messages = List<Message>()
  for label, alike in sightings.group_by(found => found.content.label) {
    messages.append(Group { label, sightings: alike, piece_size }.messages())
  }

  messages.sort_by(message => message.packets[0].span.start)
  messages
}

// The found packets that have one label.
data Group { label: Label, sightings: [Sighting], piece_size: PieceSize }

// A message that passes its check, and the curve that all its shares lie on.
data Solution { bytes: List<u8>, curve: Curve }

// Returns each message that can be delivered, and then one for any packets that aren't theirs.
fn Group.messages(self) -> List<Message> {
  claim every message in result { fits(message, @label) }

  shares = Set.of(@sightings.map(found => found.content.share))
  var unexplained = copy shares, messages = List<Message>()
  while not unexplained.is_empty() {
    solution = @solve(unexplained.keys(), shares.difference(unexplained).keys()) else {
      messages.push(@message_of(unexplained, @failure_of(unexplained)))
      break
    }

    own = shares.filter(share => solution.curve.share_at(share.index) == share)
    delivery = Delivery { bytes: solution.bytes, rebuilt: @pieces_missing_from(own) }
    messages.push(@message_of(own, :delivered(delivery)))
    unexplained = unexplained.difference(own)
  }

  messages
}

// Looks for a message that has an unexplained share. Two messages may have others in common.
fn Group.solve(self, unexplained: [Share], others: [Share]) -> Solution? {
  claim if result is some(solution) { @label.is_for(solution.bytes) }

  shares = unexplained + others
  if shares.size < @piece_count() { return none }

  var choice = List.filled_by(@piece_count(), at => at)
  for _ in 0..max_choices {
    if choice[0] < unexplained.size
        and @solution_from(choice.map(at => shares[at])) is some(solution) {
      return solution
    }

    choice = try next_choice(choice, shares.size)
  }

  none
}

// A choice is a rising list of numbers below `limit`. All the choices among the first few numbers
// come before any that has the next one. Returns none after the last.
fn next_choice(take choice: List<Int>, limit: Size) -> List<Int>? {
  for at in 0..choice.size {
    if choice[at] + 1 < (choice.get(at + 1) else limit) {
      choice[at] += 1
      return choice
    }

    choice[at] = at
  }

  none
}

fn Group.solution_from(self, take chosen: List<Share>) -> Solution? {
  claim if result is some(solution) { @label.is_for(solution.bytes) }

  if indexes_of(chosen).size < chosen.size { return none }

  curve = Curve.through(chosen)
  var bytes = List<u8>()
  for index in 0..@piece_count() { bytes.append(curve.share_at(u8(index)).bytes) }

  padding = bytes.split_off(@label.length)
  if padding.any(byte => byte != 0) or Label.of(bytes, @label.number) != @label { return none }
  Solution { bytes, curve }
}

fn Group.failure_of(self, shares: Set<Share>) -> Outcome {
  needed = @piece_count() - indexes_of(shares.keys()).size
  if needed > 0 { :incomplete(needed) } else { :corrupt }
}

fn Group.pieces_missing_from(self, shares: Set<Share>) -> List<Size> {
  found = indexes_of(shares.keys())
  var missing = List<Size>()
  for index in 0..@piece_count() {
    if not found.has(u8(index)) { missing.push(index) }
  }

  missing
}

fn Group.message_of(self, shares: Set<Share>, take outcome: Outcome) -> Message {
  packets = @sightings.filter(found => shares.has(found.content.share)).map(found => FoundPacket {
    index: found.content.share.index,
    span: found.span,
    repairs: found.repairs,
  })

  Message { number: @label.number, length: @label.length, packets, outcome }
}

fn Group.piece_count(self) -> Size { frame.piece_count(@label.length, @piece_size) }

fn indexes_of(shares: [Share]) -> Set<u8> { Set.of(shares.map(share => share.index)) }

// The claims above are written in these terms.

pub spec fn are_labeled_by(messages: [Message], sightings: [Sighting]) -> Bool {
  every message in messages {
    any found in sightings { fits(message, found.content.label) }
  }
}

// Whether an entry says what this label does, and any bytes pass its check.
spec fn fits(message: Message, label: Label) -> Bool {
  message.number == label.number and message.length == label.length and match message.outcome {
    :delivered(delivery) => label.is_for(delivery.bytes)
    :incomplete(needed) => needed > 0
    :corrupt => true
  }
}
