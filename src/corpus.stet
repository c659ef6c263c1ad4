// The two lists, reduced to what the reasoning needs: which symbols each entry holds. A symbol is a
// part on one side and a meaning on the other, and is known by its position in `names`.

pub type Side { pub readonly entries: List<List<Size>>, pub readonly names: List<Text> }
  claim every entry in @entries {
    every symbol in entry { symbol < @names.size }
  }

pub data Corpus { phrases: Side, translations: Side }
  where phrases.entries.size == translations.entries.size

pub fn Side.of(entries: [List<Text>]) -> Side {
  var names = entries.flat_map(entry => entry).sorted()
  names.dedup()
  var numbers = Map<Text, Size>()
  for number, name in names {
    invariant every _, given in numbers { given < names.size }

    numbers[name] = number
  }

  Side { entries: entries.map(entry => entry.map(name => numbers[name])), names }
}

// For each symbol, lists the entries that hold it, in order, once for each time that they do.
pub fn Side.occurrences(self) -> List<List<Size>> {
  var found = List.filled(@names.size, List<Size>())
  for at, entry in @entries {
    for symbol in entry { found[symbol].push(at) }
  }

  found
}

// The number of entries in each list.
pub fn Corpus.size(self) -> Size { @phrases.entries.size }

pub fn positions(size: Size) -> List<Size> {
  claim result.size == size, every at in 0..size { result[at] == at }

  List.filled_by(size, at => at)
}

test "symbols are numbered by name" {
  side = Side.of([["b", "a", "b"], ["c", "a"]])
  expect side.names == ["a", "b", "c"] and side.entries == [[1, 0, 1], [2, 0]]
  expect side.occurrences() == [[0, 1], [0, 0], [1]]
}
