// The code in a link, which is a draft's bytes and then their checksum.
import bytes
import codec
import crc
import ./design { Design }
import ./draft { Draft }
import ./made { Made }

const checksum_size = 8

pub data Damaged {}

pub fn write(puzzle: Made) -> Text { encode(puzzle.draft) }

pub fn open(code: Str) -> Made {
  // No code opens a puzzle but the one that was written for it.
  claim if succeeds { write(result) == code }

  Made.check(decode(code) else fail Damaged {})
}

pub fn design_code(design: Design) -> Text { codec.base64_url(bytes.encode(design)) }

// The checksum is in hex, since a chat app may leave a last "-" or "_" out of a link.
pub fn encode(draft: Draft) -> Text {
  payload = bytes.encode(draft)
  var checksum = List<u8>()
  checksum.put_be32(crc.crc32(0, payload))
  codec.base64_url(payload) + codec.hex(checksum)
}

fn decode(code: Str) -> Draft? {
  if code.size < checksum_size { return none }
  body = code.bytes[..code.size - checksum_size]
  draft = try bytes.try_decode<Draft>(try codec.from_base64_exact(body, codec.base64_url_safe))
  if encode(draft) == code { draft } else { none }
}

pub proof fn a_code_reads_back(draft: Draft) { claim decode(encode(draft)) == draft }

pub proof fn a_link_opens_what_its_maker_solved(draft: Draft) {
  claim if Made.check(draft) returns shared {
    open(write(shared)) returns opened and opened == shared
  }

  a_code_reads_back(draft)
}

pub proof fn no_two_designs_share_a_code(a: Design, b: Design) {
  claim if design_code(a) == design_code(b) { a == b }

  prove bytes.try_decode<Design>(bytes.encode(a)) == a
}
