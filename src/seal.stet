// Wraps a save in a check of its bytes, so that damage shows. It's still JSON:
//
//     {"check":"<the body's CRC-32 and size, in hex>","match":<the body>,"game":"sluice"}
//
// The CRC shows a changed byte, and the size an added or a lost one.
part proofs/seal

import codec
import crc

const opening = `{"check":"`
const after_check = `","match":`
const closing = `,"game":"sluice"}`
const head_size = opening.size + 16 + after_check.size

fn hex(number: u32) -> Text {
  claim result.bytes == hex_of(number)

  codec.hex(number.be_bytes())
}

spec fn hex_of(number: u32) -> [u8] {
  claim result.size == 8

  codec.hex_of(number.be_bytes())
}

spec fn head_of(body: [u8]) -> [u8] {
  opening.bytes + hex_of(crc.crc32_of(0, body)) + hex_of(u32.wrap(body.size)) + after_check.bytes
}

fn head(body: [u8]) -> Text {
  claim result.bytes == head_of(body)

  "{opening}{hex(crc.crc32(0, body))}{hex(u32.wrap(body.size))}{after_check}"
}

spec fn seals(contents: [u8], body: [u8]) -> Bool {
  contents.size == head_size + body.size + closing.size
    and contents[..head_size] == head_of(body)
    and contents[head_size..head_size + body.size] == body
    and contents[head_size + body.size..] == closing.bytes
}

pub fn seal(body: Str) -> Text {
  claim seals(result.bytes, body.bytes)

  "{head(body)}{body}{closing}"
}

// Either end will do, so that one damaged byte can't pass a sealed file off as one with no seal.
pub fn has_seal(contents: [u8]) -> Bool {
  contents.starts_with(opening) or contents.ends_with(closing)
}

// Returns the body, or none if the seal is broken.
pub fn unseal(contents: [u8]) -> [u8]? {
  claim if result is some(found) { seals(contents, found) }

  body = try contents.slice(head_size, contents.size - closing.size)
  if contents.starts_with(head(body)) and contents.ends_with(closing) { body } else { none }
}

// Whether `longer` is `shorter` with one more byte, which is at `at`.
spec fn has_extra_byte(longer: [u8], shorter: [u8], at: Int) -> Bool {
  0 <= at < longer.size and shorter == longer[..at] + longer[at + 1..]
}

// Whether the byte at `at` was changed, added or lost.
pub spec fn is_damaged_at(good: [u8], damaged: [u8], at: Int) -> Bool {
  (0 <= at < min(good.size, damaged.size) and damaged == good.with_item_at(at, damaged[at]))
    or has_extra_byte(damaged, good, at)
    or has_extra_byte(good, damaged, at)
}

pub proof fn damage_shows(body: Str, damaged: [u8], at: Int) {
  require is_damaged_at(seal(body).bytes, damaged, at)
  claim has_seal(damaged)
  claim if unseal(damaged) is some(found) { found == body.bytes }

  spec good = seal(body).bytes
  if unseal(damaged) is some(found) {
    if has_extra_byte(damaged, good, at) {
      extra_byte_shows(damaged, found, good, body.bytes, at)
    } else if has_extra_byte(good, damaged, at) {
      extra_byte_shows(good, body.bytes, damaged, found, at)
    } else {
      changed_byte_shows(good, body.bytes, damaged, found, at)
    }
  }
}
