// The two lists, reduced to what the reasoning needs: which symbols each entry holds. A symbol is a
// part on one side and a meaning on the other, and is known by its position in `names`.

pub type Side { pub readonly entries: List<List<Size>>, pub readonly names: List<Text> }
  claim every entry in @entries {
    every symbol in entry { symbol < @names.size }
  }

pub data Corpus { phrases: Side, translations: Side }
  where phrases.entries.size == translations.entries.size

pub fn Side.of(entries: [List<Text>]) -> Side {
  var names = entries.flat_map(entry => entry).sorted()
  names.dedup()
  var numbers = Map<Text, Size>()
  for number, name in names {
    invariant every _, given in numbers { given < names.size }

    numbers[name] = number
  }

  Side { entries: entries.map(entry => entry.map(name => numbers[name])), names }
}

pub spec fn count_in(rows: [List<Size>], row: Int, item: Size) -> Int {
  if 0 <= row < rows.size { rows[row].count_of(item) } else { 0 }
}

pub spec fn total_in(rows: [List<Size>], chosen: [Size], item: Size) -> Int {
  chosen.sum(row => count_in(rows, row, item))
}

pub spec fn Side.has_occurrences(self, found: [List<Size>]) -> Bool {
  found.size == @names.size and every symbol in 0..@names.size {
    every at in 0..@entries.size {
      count_in(found, symbol, at) == count_in(@entries, at, symbol)
    }
  }
}

// For each symbol, lists the entries that hold it, in order, once for each time that they do.
pub fn Side.occurrences(self) -> List<List<Size>> {
  claim @has_occurrences(result)

  var found = List.filled(@names.size, List<Size>())
  for at, entry in @entries {
    invariant every symbol in 0..@names.size {
      every other in 0..@entries.size {
        found[symbol].count_of(other)
          == if other < at { @entries[other].count_of(symbol) } else { 0 }
      }
    }

    spec before = found
    for done, symbol in entry {
      invariant every each in 0..@names.size {
        every other in 0..@entries.size {
          found[each].count_of(other)
            == before[each].count_of(other)
              + if other == at { entry[..done].count_of(each) } else { 0 }
        }
      }

      found[symbol].push(at)
    }
  }

  found
}

// The number of entries in each list.
pub fn Corpus.size(self) -> Size { @phrases.entries.size }

pub fn positions(size: Size) -> List<Size> {
  claim result.size == size, every at in 0..size { result[at] == at }

  List.filled_by(size, at => at)
}

test "symbols are numbered by name" {
  side = Side.of([["b", "a", "b"], ["c", "a"]])
  expect side.names == ["a", "b", "c"] and side.entries == [[1, 0, 1], [2, 0]]
  expect side.occurrences() == [[0, 1], [0, 0], [1]]
}
