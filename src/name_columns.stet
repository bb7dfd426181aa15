// Numbers a column of names, such as owners or wines, of which there may be very many.
import ./cells { Cells, Unusual, is_bare, name_in }
import ./columns { unconverted, unconverted_rows }
import ./hashing
import ./names { Names, margin }

// Gives each cell the number of its tidied name in `known`. No cell may be blank.
pub simd fn number(cells: Cells, column: Size, edit known: Names, edit out: [u64]) {
  require out.size == cells.rows
  claim (old known.all).is_prefix_of(known.all)
  claim if succeeds {
    every row, given in out { is_number_of(cells.cell(column, row), known, given) }
  }

  find_known(cells, column, known, edit out)
  left = unconverted_rows(out)
  for done, row in left {
    invariant every at, given in out {
      is_number_of(cells.cell(column, at), known, given) or left[done..].has(at)
    }

    (text, size) = cells.get(column, row)
    out[row] = find_or_add(text, size, edit known)
  }

  if known.find([u8(0); margin], 0) is some(blank) and out.has(blank) { fail Unusual {} }
}

pub spec fn is_number_of(cell: [u8], known: Names, given: u64) -> Bool {
  known.all.get(Int(given)) is some(name) and names.spells(cell, name)
}

simd fn find_known(cells: Cells, column: Size, known: Names, edit out: [u64]) {
  require out.size == cells.rows
  claim if succeeds {
    every row, given in out {
      given == unconverted or is_number_of(cells.cell(column, row), known, given)
    }
  }

  cells.each(column, (row, text, size) => {
    hashed = hashing.hash(text, size)
    known.table.prefetch(hashed)
    out[row] = hashed
  })

  for edit hashed in out { hashed = known.table.guess(hashed) }
  spec var done = 0
  cells.each(column, (row, text, size) => {
    invariant every at, given in out {
      if at < done {
        given == unconverted or is_number_of(cells.cell(column, at), known, given)
      } else {
        known.table.is_guess(given)
      }
    }

    prove row == done and text[..size] == cells.cell(column, row)
    out[row] = if known.confirm(out[row], text, size) is some(found) { found } else { unconverted }
    spec done += 1
  })
}

simd fn find_or_add(text: [u8], size: Size, edit known: Names) -> u32 {
  claim (old known.all).is_prefix_of(known.all)
  claim if succeeds { known.is_spelled(result, text, size) }

  if is_bare(text, size) { return known.add_bare(text, size) }
  if known.find(text, size) is some(found) { return found }
  added = known.add(name_in(text[..size]))
  known.add_spelling(text, size, added)
  added
}
