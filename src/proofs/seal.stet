// Why one damaged byte always shows.
part of seal

proof fn hex_differs(one: u32, other: u32) {
  require hex_of(one) == hex_of(other)
  claim one == other

  codec.hex_round_trip(one.be_bytes())
  codec.hex_round_trip(other.be_bytes())
}

proof fn head_has_check(one: [u8], other: [u8]) {
  require head_of(one) == head_of(other)
  claim crc.crc32_of(0, one) == crc.crc32_of(0, other)
    and u32.wrap(one.size) == u32.wrap(other.size)

  hex_differs(crc.crc32_of(0, one), crc.crc32_of(0, other))
  hex_differs(u32.wrap(one.size), u32.wrap(other.size))
}

proof fn changed_byte_shows(good: [u8], body: [u8], damaged: [u8], found: [u8], at: Int) {
  require seals(good, body), seals(damaged, found)
  require 0 <= at < min(good.size, damaged.size), damaged == good.with_item_at(at, damaged[at])
  claim found == body

  if head_size <= at < head_size + body.size {
    head_has_check(found, body)
    prove found == body.with_item_at(at - head_size, damaged[at])

    // Both bodies would have the same CRC, which one changed byte rules out.
    crc.crc32_shows_change(0, body, at - head_size, damaged[at])
  }
}

proof fn extra_byte_shows(longer: [u8], long_body: [u8], shorter: [u8], short_body: [u8], at: Int) {
  require seals(longer, long_body), seals(shorter, short_body)
  claim not has_extra_byte(longer, shorter, at)

  if has_extra_byte(longer, shorter, at) {
    // An extra byte in the head would shift its last two, which differ.
    prove longer[head_size - 1] == ':' and shorter[head_size - 1] == ':'

    // So the heads are the same, and both bodies would have the same size.
    head_has_check(long_body, short_body)
  }
}
