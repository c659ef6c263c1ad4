// A puzzle as the committee wrote it, in an order that doesn't depend on how it was shuffled.

// A phrase or a translation. Its tokens are a phrase's parts, or a translation's meanings.
// Entries sort by the fields in this order, so that a label only ever breaks a tie.
pub data Entry { tokens: List<Text>, text: Text, label: Text }

pub Entry is Ordered

pub data Puzzle {
  phrases: List<Entry>,
  translations: List<Entry>,
  // For each form that has variants, all the forms that were declared with it.
  variants: Map<Text, List<Text>>,
  // For each phrase, the position of its intended translation.
  answer: List<Size>?,
}

// All that follows works on sorted lists, so shuffling can't even change which solutions a search
// reaches before its limit.
pub fn in_standard_order(entries: [Entry]) -> List<Entry> { entries.sorted() }
