// Puzzles that keep each stage busy, and the ways in which a file can grow without more entries.

pub type Stage = searching | setting_aside | correcting
pub type Growth = many_parts | long_parts | long_translations | many_variants

type Entries = List<List<Int>>

// Each entry shares a symbol with the next one in its ring, so counting can't tell them apart.
fn rings(sizes: [Int]) -> Entries {
  var entries = Entries()
  for size in sizes {
    first = entries.size
    for at in 0..size { entries.push([first + at, first + (at + 1) % size]) }
  }

  entries
}

fn lists_for(stage: Stage) -> (Entries, Entries) {
  match stage {
    :searching => (rings(List.filled(10, 3)), rings(List.filled(8, 3) + [6]))
    :setting_aside => (rings([3, 3, 3, 3]), rings([12]))
    :correcting => (rings([11]) + [[11, 12]], rings([11]) + [[13]])
  }
}

pub fn file(stage: Stage, growth: Growth) -> Text {
  (phrases, translations) = lists_for(stage)
  copies = if growth == :many_parts { 2000 } else { 1 }
  stem = if growth == :long_parts { "p".repeat(100_000) } else { "p" }
  sentence = if growth == :long_translations { "word ".repeat(200_000) } else { "" }
  var text = "[phrases]\n"
  for at, entry in phrases { text.add("{at}. {spelled(entry, stem, copies)}\n") }
  text.add("[translations]\n")
  for at, entry in translations {
    text.add("{at}. {sentence}| {spelled(entry, "m", copies)}\n")
  }

  if growth == :many_variants {
    text.add("[variants]\n")
    for at in 0..50_000 { text.add("v{at} / w{at}\n") }
  }

  text
}

fn spelled(entry: [Int], stem: Str, copies: Size) -> Text {
  entry.flat_map(symbol => List.filled_by(copies, number => "{stem}{symbol}x{number}")).join(" ")
}
