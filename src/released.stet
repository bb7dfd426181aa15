// All that any command but `summary` needs of the record: which cases have left, and when, and
// which refs have been used.
import unicode
import ./cases { CalendarDay }

pub type Released { days: Map<List<u8>, CalendarDay> = Map(), pub refs: Set<Text> = Set() }

pub fn Released.new() -> Released { Released {} }

pub fn Released.is_empty(self) -> Bool { @days.is_empty() }

// How many cases have left.
pub fn Released.size(self) -> Size { @days.size }

pub spec fn Released.has(self, id: [u8]) -> Bool { @days.has(id) }

// The day that the case with this tidied id left, or none if it isn't on record.
pub inline fn Released.day_of(self, id: [u8]) -> CalendarDay? { try @days.get(id) }

pub fn Released.add(edit self, id: [u8], day: CalendarDay) { @days[id] = day }

// Capitals don't matter, as in a wine. The keys are made here, since only a release needs them.
pub fn Released.has_ref(self, ref: Str) -> Bool {
  claim result == any used in @refs { unicode.name_key(used) == unicode.name_key(ref) }

  key = unicode.name_key(ref)
  @refs.any(used => unicode.name_key(used) == key)
}
