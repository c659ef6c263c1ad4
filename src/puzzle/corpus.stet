// The two lists, reduced to what the reasoning needs: which symbols each entry holds. A symbol is a
// part on one side and a meaning on the other, and is known by its position in `names`.

pub type Side { pub readonly entries: List<List<Size>>, pub readonly names: List<Text> }
  claim every entry in @entries {
    every symbol in entry { symbol < @names.size }
  }
  claim @names.all_distinct(name => name)

pub data Corpus {
  phrases: Side,
  translations: Side,
  role_count: Size = 0,
  // For each translation and each role, the meanings that fill it, if any.
  fillers: List<List<List<Size>>> = [],
} where phrases.entries.size == translations.entries.size

// What fills each role of a translation, in this order.
pub spec fn Corpus.fillers_in(self, order: [Size], translation: Size) -> [List<Size>] {
  order.map(role => (@fillers.get(translation) else []).get(role) else [])
}

pub spec fn Side.name(self, symbol: Size) -> Text { @names.get(symbol) else "" }

pub spec fn Side.number(self, name: Text) -> Size { @names.find(name) else 0 }

pub spec fn Side.uses_every_name(self) -> Bool {
  every symbol in 0..@names.size {
    any entry in @entries { entry.has(symbol) }
  }
}

// Putting the names back gives just what was written.
pub spec fn Side.spells(self, written: [List<Text>]) -> Bool {
  @entries.size == written.size
    and every at, entry in @entries { identical(entry.map(symbol => @name(symbol)), written[at]) }
}

proof fn Side.written_names_are_used(self, written: [List<Text>]) {
  require @spells(written),
    every name in @names {
      any entry in written { entry.has(name) }
    }

  claim @uses_every_name()
}

pub fn Side.of(entries: [List<Text>]) -> Side {
  claim result.spells(entries), result.uses_every_name()

  var names = entries.flat_map(entry => entry).sorted()
  names.dedup()
  var numbers = Map<Text, Size>()
  for number, name in names {
    invariant every key, given in numbers { names.get(given) == key }

    numbers[name] = number
  }

  side = Side { entries: entries.map(entry => entry.map(name => numbers[name])), names }
  proof side.written_names_are_used(entries)
  side
}

// Other entries, of the same symbols.
pub fn Side.with_entries(self, take entries: List<List<Size>>) -> Side {
  require entries.all(entry => entry.all(symbol => symbol < @names.size))
  claim identical(result.entries, old entries), result.names == @names

  Side { entries, names: @names }
}

pub spec fn count_in(rows: [List<Size>], row: Int, item: Size) -> Int {
  if 0 <= row < rows.size { rows[row].count_of(item) } else { 0 }
}

pub spec fn total_in(rows: [List<Size>], chosen: [Size], item: Size) -> Int {
  chosen.sum(row => count_in(rows, row, item))
}

// Counts how often each number below `size` is in the members' rows.
pub fn tally(rows: [List<Size>], members: [Size], size: Size) -> List<Size> {
  claim result.size == size, every at in 0..size { result[at] == total_in(rows, members, at) }

  var counts = List.filled(size, Size(0))
  for member in members {
    for target in rows[member] { counts[target] += 1 }
  }

  counts
}

pub spec fn Side.has_occurrences(self, found: [List<Size>]) -> Bool {
  found.size == @names.size
    and (every row in found {
      every at in row { at < @entries.size }
    })
    and every symbol in 0..@names.size {
      every at in 0..@entries.size {
        count_in(found, symbol, at) == count_in(@entries, at, symbol)
      }
    }
}

// For each symbol, lists the entries that hold it, in order, once for each time that they do.
pub fn Side.occurrences(self) -> List<List<Size>> {
  claim @has_occurrences(result), every row in result { row.is_sorted() }

  var found = List.filled(@names.size, List<Size>())
  for at, entry in @entries {
    invariant every row in found {
      row.is_sorted() and every each in row { each < at }
    }

    spec before = found
    for done, symbol in entry {
      invariant every each in 0..@names.size {
        every other in 0..@entries.size {
          found[each].count_of(other)
            == before[each].count_of(other)
              + if other == at { entry[..done].count_of(each) } else { 0 }
        }
      }

      found[symbol].push(at)
    }
  }

  found
}

// The number of entries in each list.
pub fn Corpus.size(self) -> Size { @phrases.entries.size }

pub fn positions(size: Size) -> List<Size> {
  claim result.size == size, every at in 0..size { result[at] == at }

  List.filled_by(size, at => at)
}

test "symbols are numbered by name" {
  side = Side.of([["b", "a", "b"], ["c", "a"]])
  expect side.names == ["a", "b", "c"] and side.entries == [[1, 0, 1], [2, 0]]
  expect side.occurrences() == [[0, 1], [0, 0], [1]]
}
