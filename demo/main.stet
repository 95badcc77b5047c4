// Sends a message over three lines, each worse than the last.
import dropbits { BlockCode, StreamCode, bits_to_bytes }

fn main() {
  code = StreamCode.new(BlockCode.new(64))
  sent = code.encode_bytes(
    "Meet me at the old lighthouse at nine, and bring the spare lamp and a long rope."
  )

  var slipped = copy sent
  slipped.remove(400)
  slipped.insert(154, true)
  slipped.remove(20)
  receive(code, "Three slips, far apart", slipped)

  // A slip in a block and one in the marker beside it can be read in more than one way.
  var crowded = copy sent
  crowded.remove(71)
  crowded.remove(30)
  receive(code, "Two slips, close together", crowded)

  receive(code, "A dropout of 110 bits", sent[..330] + sent[440..])
}

fn receive(code: StreamCode, title: Str, received: [Bool]) {
  Console.print("{title}:")
  report = code.decode(received)
  for repair in report.repairs { Console.print("  repaired: {repair}") }

  message = code.bytes_of(report) catch problem {
    Console.print("  {problem}")
    print_parts(report)
    return
  }

  Console.print("  {message.utf8_lossy()}")
}

// Shows what can be salvaged when some of the message is in doubt.
fn print_parts(report: dropbits.Report) {
  for part in report.parts {
    Console.print(match part {
      :certain(block) => "    bits {block.span}: {quoted(block.payload)}"
      :uncertain(block) =>
        "    bits {block.span}: uncertain, with candidates {block.candidates.map(quoted)}"
      :lost(span) => "    bits {span}: lost"
    })
  }
}

fn quoted(payload: [Bool]) -> Text {
  bytes = bits_to_bytes(payload) else panic("a block holds eight bytes")
  printable = bytes.map(byte => if byte is ' '..='~' { byte } else { '.' })
  "'{printable.utf8_lossy()}'"
}
