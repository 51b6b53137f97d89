// Chooses a key's bucket in each row. Saved sketches rely on these choices, so they can't change.

import siphash
import splitmix

// Outsiders often choose the keys, so this is a keyed hash. Without the seed they can't pick keys
// that share buckets, and so hide one change behind another.
pub fn hash_key(seed: u64, key: [u8]) -> u64 {
  claim result == siphash.siphash_spec(seed.le_bytes() + repeated_byte(0, 8), key, 2, 4)

  var secret = [u8(0); 16]
  secret[..8].copy_from(seed.le_bytes())
  siphash.siphash(secret, key)
}

// Each row scrambles the key's hash in its own way, so two keys that collide in one row are no
// likelier to collide in the next.
pub fn column_of(hash: u64, row: Size, columns: Int) -> Int {
  require columns >= 1
  claim 0 <= result < columns
  claim result == Int(splitmix.mix(hash +% u64(row) *% 0x9e37_79b9_7f4a_7c15)) * columns / (1 << 64)

  Int(splitmix.mix(hash +% u64(row) *% splitmix.increment).mul_high(u64(columns)))
}
