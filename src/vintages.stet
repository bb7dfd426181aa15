// A wine's vintage, as the files write it and as a case holds it.
import time

pub type Vintage = year(time.Year) | non_vintage

pub Vintage is Shown {
  fn text(self) -> Text {
    match self {
      :year(year) => year.zero_pad(4)
      :non_vintage => "NV"
    }
  }
}

pub Vintage is FromText {
  misfit = "must be a four-digit year, or NV"

  fn read(text: Str) -> Vintage? {
    if text.equals_no_case_ascii("NV") { return :non_vintage }
    if text.size != 4 { return none }
    :year(try time.Year.of(try text.parse_digits(10)))
  }
}

// A vintage's text as a little-endian number, or 0 for no vintage.
pub type VintageCode = u32

pub const no_vintage: VintageCode = 0

pub fn vintage_code(vintage: Vintage?) -> VintageCode {
  known = vintage else return no_vintage
  u32(known.text().bytes.load_le64_padded())
}

pub fn vintage_of(code: VintageCode) -> Vintage? {
  if code == no_vintage { return none }
  text = code.le_bytes()[..vintage_size(code)].utf8_lossy()
  Vintage.read(text) else panic("a code is made from a vintage")
}

pub inline fn vintage_size(code: VintageCode) -> Int { (code.bit_width() + 7) / 8 }

// The same text, with spaces in place of any zeros after it.
pub inline fn padded_vintage(code: VintageCode) -> u32 {
  code | u32.wrap(u64(0x2020_2020) << (8 * vintage_size(code)))
}
