// What a case holds, written as 6x750, or as 3x750+1x1500 for a mixed case. Sizes are in
// millilitres.
import ./units { Litres, Volume }

data Group { millilitres: u32, count: Int }

// There's one group for each size, smallest first, so equal contents are equal however they were
// written.
pub type Bottles { groups: List<Group>, pub readonly volume: Volume }

pub Bottles is Shown {
  fn text(self) -> Text {
    var text = ""
    for group in @groups {
      if not text.is_empty() { text.push('+') }
      text.add("{group.count}x{group.millilitres}")
    }

    text
  }
}

pub Bottles is FromText {
  misfit = "must be like 6x750 or 3x750+1x1500, and hold at most a million litres"

  fn read(text: Str) -> Bottles? {
    var groups = List<Group>(), total = 0
    for part in text.split('+') {
      group = try read_group(part)
      total = try total.checked_add(try group.count.checked_mul(group.millilitres))
      at = groups.partition_point(other => other.millilitres < group.millilitres)
      if at < groups.size and groups[at].millilitres == group.millilitres {
        groups[at].count += group.count
      } else {
        groups.insert(at, group)
      }
    }

    Bottles { groups, volume: try Volume.of(Litres.units(total)) }
  }
}

const times = ascii_set("xX")

fn read_group(text: Str) -> Group? {
  at = try text.find_in(times)
  count = try read_positive(text.bytes[..at])
  Group { count, millilitres: try read_positive(text.bytes[at + 1..]) }
}

fn read_positive(digits: [u8]) -> u32? {
  number = try u32.of(try digits.trim().parse_digits(10))
  if number > 0 { number } else { none }
}
