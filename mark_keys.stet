// A mark in a form that's compared and hashed without a loop. Only this module knows its layout.
//
// A short mark's key has its bytes, then zeros, and last a tag, which is its size. A long mark's
// has its first bytes, its position in a Map of the long marks, and then `long_tag`.
part proofs/mark_keys

import ./levels { indent_of, unindented }

const key_words = 3
const key_size = 8 * key_words

pub type Key = [u8; key_size]

pub const blank_key: Key = [0; key_size]

const tag_at = key_size - 1
const long_tag: u8 = 255
pub const longest_short = tag_at

// A long mark's position and its tag share the last word, whose lowest bits are the tag.
const position_at = key_size - 8
const tag_bits = 8

// It starts with the `head_size` bytes after a mark's indent, or zeros for any that the mark lacks.
// The rest means nothing, and is there so that a key with no indent can serve as its own head.
pub type Head = [u8; key_size]

const head_size = 12

pub inline fn write_short_key(mark: [u8], edit key: Key) {
  require mark.size <= longest_short
  proved require key == blank_key
  claim is_short_key(key, mark)

  key[..mark.size].copy_from(mark)
  key[tag_at] = u8(mark.size)
}

pub fn long_key(mark: [u8], position: Size) -> Key {
  claim if position < 1 << (64 - tag_bits) { is_long_key(result, mark, position) }

  var key = blank_key
  key[..position_at].copy_from(mark[..position_at])
  key.store_be64(position_at, (u64(position) << tag_bits) | long_tag)
  key
}

inline fn is_long(key: read Key) -> Bool { key[tag_at] == long_tag }

inline fn long_position(key: Key) -> Size { Int(key.load_be64(position_at) >> tag_bits) }

pub inline fn spelling(key: read Key, long_marks: Map<Text, ()>) -> [u8] {
  claim every mark: Text {
    if is_key_of(key, mark, long_marks) { result == mark.bytes }
  }

  if not is_long(key) { return key[..key[tag_at]] }
  long_marks.key_at(long_position(key)).bytes
}

// `indents` has those of the long marks.
pub inline fn unindented_spelling(
  key: read Key,
  long_marks: Map<Text, ()>,
  indents: [Size],
) -> [u8] {
  claim every mark: Text {
    if is_key_of(key, mark, long_marks) and are_indents_of(indents, long_marks) {
      result == unindented(mark)
    }
  }

  bytes = spelling(key, long_marks)
  indent = if is_long(key) { indents[long_position(key)] } else { indent_of(bytes) }
  bytes[indent..]
}

pub inline fn head_of(key: Key, long_marks: Map<Text, ()>) -> Head {
  claim every mark: Text {
    if is_key_of(key, mark, long_marks) { is_padded(result, unindented(mark)) }
  }

  if key[0] != ' ' { return key }
  given = spelling(key, long_marks)
  bytes = given[indent_of(given)..].first_items(head_size)
  var head: Head = [0; key_size]
  head[..bytes.size].copy_from(bytes)
  head
}

pub inline fn is_same(a: Key, b: Key) -> Bool {
  claim result == (a == b)

  proof { loads_same(a, 0, b, 0) }

  var differences: u64 = 0
  for word in 0..key_words { differences |= a.load_le64(8 * word) ^ b.load_le64(8 * word) }
  differences == 0
}

// It has no secret seed, since that would take a port that callers have to grant.
pub inline fn hash_of(key: Key) -> u64 {
  var hash: u64 = 0
  for word in 0..key_words { hash = scrambled(hash ^ key.load_le64(8 * word)) }
  hash
}

pub inline fn scrambled(n: u64) -> u64 {
  multiplier: u64 = 0x9e37_79b9_7f4a_7c15
  (n *% multiplier) ^ n.mul_high(multiplier)
}
