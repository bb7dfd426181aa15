// Works on 8 digits at once, as the bytes of a word. XOR with `zeros` turns ASCII into their
// values.

pub const zeros: u64 = 0x3030_3030_3030_3030

pub inline fn are_digits(bytes: u64) -> Bool {
  ((bytes +% 0x7676_7676_7676_7676) | bytes) & 0x8080_8080_8080_8080 == 0
}

// Turns 8 digits into 4 numbers of two digits, with 16 bits for each.
pub inline fn pairs_of(digits: u64) -> u64 {
  (digits & 0x000f_000f_000f_000f) * 10 + ((digits >> 8) & 0x000f_000f_000f_000f)
}
