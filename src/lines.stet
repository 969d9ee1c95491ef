// A village's input and output, with a packet on each line.
//
//   in:   TO TEXT, or TO/MILLISECONDS TEXT to limit its wait for a partner
//   out:  FROM TEXT
//
// In TEXT, \xNN stands for any byte and \\ for a backslash.
import ./packet { Packet, Payload, VillageId, max_payload_bytes }
import ./village { Message }

// A packet's line takes at most 4,106 bytes, unless its numbers are padded with zeros.
pub const max_line_bytes = 64 * 1024

pub table Problem | message: LogLine {
  bad_village     | "it has to begin with a village's number, from 0 to 255"
  own_village     | "it's addressed to this village"
  bad_limit       | "the limit after / has to be from 0 to 65535 milliseconds"
  bad_escape      | "a backslash has to be followed by another, or by x and two hex digits"
  too_long        | "a packet can't have more than 1,024 bytes"
}

fn hex_byte(digits: [u8]) -> u8? { u8.of(try digits.parse_digits(16)) }

fn unescape(text: [u8]) -> Payload fails Problem {
  var bytes = List<u8>(), at = 0
  while at < text.size {
    (byte, size) = match text[at..] {
      ['\\', '\\', ..] => (u8('\\'), 2)
      ['\\', 'x', high, low, ..] => (hex_byte([high, low]) else fail :bad_escape, 4)
      ['\\', ..] => fail :bad_escape
      else => (text[at], 1)
    }

    bytes.push(byte)
    at += size
  }

  if bytes.size > max_payload_bytes { fail :too_long }
  bytes
}

// Text in any script stays readable, but a packet can't add a line or control the terminal.
fn escape(bytes: [u8]) -> Text {
  var text = "", at = 0
  while at < bytes.size {
    if bytes.decode_char(at) is some((char, size)) and not char.is_unsafe_to_print() {
      if char == '\\' { text.add(`\\`) } else { text.push_char(char) }
      at += size
    } else {
      text.add("\\x{bytes[at].hex(2)}")
      at += 1
    }
  }

  text
}

pub fn parse(line: [u8], own_village: VillageId) -> Message fails Problem {
  (address, text) = line.cut(' ')
  (village, limit) = address.cut('/')
  to = VillageId.of(village.parse_digits(10) else fail :bad_village) else fail :bad_village
  if to == own_village { fail :own_village }

  var message = Message { to, payload: unescape(text else "") }
  if limit is some(digits) {
    message.max_wait_ms = u16.of(digits.parse_digits(10) else fail :bad_limit) else fail :bad_limit
  }

  message
}

pub fn format(delivery: Packet) -> Text {
  "{delivery.id.from.village} {escape(delivery.payload)}\n"
}
