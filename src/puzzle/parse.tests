import random
import ../testing/model { ordered_draft }

const lists = "[phrases]\n1. tan\n2. kalu-mi tan\n[translations]\nA. Sleep! | sleep\nB. Dogs sleep. | dog, plural sleep\n"

fn mistake_in(text: Str) -> Text {
  _ = parse(text) catch e { return "{e.line_number else 0}: {e.message}" }
  "none"
}

test "reads each section, and sorts the entries by what they hold" {
  read = parse("# A comment\n{lists}\n[variants]\n-mi / -me\n[answer]\n1 = A, 2=B,\n")
  expect read.phrases[0] == Entry { tokens: ["kalu", "mi", "tan"], text: "kalu-mi tan", label: "2" }
  expect read.translations[0]
    == Entry { tokens: ["dog", "plural", "sleep"], text: "Dogs sleep.", label: "B" }
  expect read.variants.forms_of("me") == ["mi", "me"]
  expect read.answer is some(answer) and answer == [0, 1]
  expect parse(lists).answer is none
}

test "only the forms on one line of variants are merged" {
  read = parse("{lists}[variants]\nmi / me/ma\nta / te")
  expect ["mi", "me", "ma", "mo", "ta", "te"].map(form => read.variants.part_of(form))
    == ["mi", "mi", "mi", "mo", "ta", "ta"]
}

test "what an editor adds unseen makes no difference" {
  expect parse("\u{feff}" + lists.replace("\n", " \r\n").replace(". ", ".\t")) == parse(lists)
  expect parse(lists.replace("tan", "ta\u{301}n")) == parse(lists.replace("tan", "t\u{e1}n"))
  expect parse(lists.replace("mi tan", "mi\u{a0}tan")).phrases[0].tokens == ["kalu", "mi", "tan"]
}

test "a mistake in the lists is refused" {
  expect mistake_in("") == "0: the puzzle has no phrases"
  expect mistake_in("1. a") == "1: expected a heading, such as [phrases], before this line"
  expect mistake_in("[words]")
    == "1: a heading is [roles], [phrases], [translations], [variants] or [answer]"
  expect mistake_in("[phrases]\nkalu tan.").starts_with("2: expected a label and a period")
  expect mistake_in("[phrases]\n1. -") == "2: the phrase has no parts"
  expect mistake_in("[phrases]\n1. a | b") == "2: only a translation has tags after a |"
  expect mistake_in("[phrases]\n1. a\u{1b}[2J") == "2: the line has a control character"
  expect mistake_in("{lists}C. Cats.") == "7: expected a | and then the translation's meanings"
  expect mistake_in("{lists}A. Cats. | cat") == "7: the label A is used twice"
  expect mistake_in("{lists}C. | cat")
    == "0: 2 phrases and 3 translations can't be paired one to one"
}

test "a mark that changes the direction of text is refused" {
  expect mistake_in("[phrases]\n1. ka{each("\u{200e}", "\u{200f}")}lu")
    == "2: the line has a control character"
}

test "a mistake in the variants is refused" {
  expect mistake_in("{lists}[variants]\n{each("mi", "mi me", "mi /", "mi / m-e")}")
    == "8: expected the forms of one part, such as \"mi / me\""
  expect mistake_in("{lists}[variants]\nmi / me\nme / ma") == "9: the form \"me\" is declared twice"
  expect mistake_in("{lists}[variants]\nmi / me / mi") == "8: the form \"mi\" is declared twice"
}

test "an answer has to be one to one" {
  expect mistake_in("{lists}[answer]\n1 A") == "8: expected a pair, such as \"1 = A\""
  expect mistake_in("{lists}[answer]\n3 = A") == "8: no phrase has the label \"3\""
  expect mistake_in("{lists}[answer]\n1 = Z") == "8: no translation has the label \"Z\""
  expect mistake_in("{lists}[answer]\n1 = A, 1 = B") == "8: phrase 1 is paired twice"
  expect mistake_in("{lists}[answer]\n1 = A\n2 = A") == "9: translation A is paired twice"
  expect mistake_in("{lists}[answer]\n1 = A") == "0: the answer leaves out phrase 2"
}

test "a word processor's non-breaking hyphen divides a phrase" {
  expect parse(lists.replace("-", "\u{2011}")).phrases[0].tokens == ["kalu", "mi", "tan"]
}

// Unicode says which characters are only another way to set a space or a hyphen.
test "every hyphen and space divides parts, and no other character does" {
  all = List
    .filled_by(0x10000, code => u32(code))
    .filter_map(code => Char.of(code))
    .filter(c => not c.is_unsafe_to_print() and c != '|')
  dividers = all.filter(c => c.is_space() or unicode.nfkc("{c}") is "-" | "\u{2010}")
  expect all.filter(c => parse_phrase("1. ka{c}mi").tokens == ["ka", "mi"]) == dividers
  expect all.filter(c => parse_forms("{c}mi / me") == ["mi", "me"]) == dividers
}

fn with_tags(tags: Str, roles: Str = "subject, verb object") -> Text {
  "[phrases]\n1. a\n[translations]\nA. | {tags}\n[roles]\n{roles}"
}

test "a translation's tags fill the roles that they follow" {
  read = parse(with_tags("verb: see past, subject: dog,plural"))
  expect read.roles == ["subject", "verb"]
  expect read.translations[0].filler("subject") == ["dog", "plural"]
  expect read.translations[0].filler("verb") == ["see", "past"]
  expect read.translations[0].filler("object").is_empty()
  expect parse(with_tags("V: x, s: y, S: z, o: w", "V s S\no 1 \u{e9}")).roles
    == ["o", "S", "s", "V"]
}

test "a colon belongs to its tag, unless roles are listed and it ends a word or a role's name" {
  expect parse(with_tags("subject: dog", "")).translations[0].tokens == ["subject:", "dog"]
  expect parse(with_tags("subject:dog see", "")).translations[0].tokens == ["subject:dog", "see"]
  tags = "{each("tense:past", "subjects:dog", "Subject:dog", "a:subject:dog", ":dog")} see"
  expect parse(with_tags(tags)) == parse(with_tags(tags, ""))
  expect parse(with_tags("verb: see:past")).translations[0].filler("verb") == ["see:past"]
}

test "a tag that begins with a listed role and a colon is refused wherever it stands" {
  tags = each("object:a:b", "see object:a:b", "object:a:b verb: see", "verb: see,object:a:b")
  expect mistake_in(with_tags(tags)) == `4: the tag "object:a:b" needs a space after "object:"`
}

test "a mistake in the list of roles is refused" {
  expect mistake_in(with_tags("x", "a b-c")) == `6: the role "b-c" isn't just letters and digits`
  expect mistake_in(with_tags("x", "a:")) == `6: the role "a:" isn't just letters and digits`
  expect mistake_in(with_tags("x", "a b\na")) == `7: the role "a" is listed twice`
  expect mistake_in(with_tags("x", "a b c\nd e f")) == "none"
  expect mistake_in(with_tags("x", "a b c\nd e f\ng")) == "8: there can be at most 6 roles"
}

test "a mistake in a translation's roles is refused" {
  expect mistake_in(with_tags("subjet: dog")) == `4: the role "subjet" isn't in [roles]`
  expect mistake_in(with_tags("verb: see : dog")) == `4: the role "" isn't in [roles]`
  expect mistake_in(with_tags("verb: see, verb: past")) == `4: the role "verb" is used twice`
  expect mistake_in(with_tags(each("verb:", "verb: subject: dog", "subject: dog, verb:")))
    == `4: the role "verb" has no tags`
  expect mistake_in(with_tags("plural, subject: dog"))
    == `4: the tag "plural" comes before the first role`
}

test "a role that loses its space is refused on its line, and never read as a tag" (seed: u32) {
  var rng = random.new(seed), text = "", first_slip: Int? = none
  for index, line in ordered_draft(edit rng).file(edit rng).lines() {
    for at, piece in line.split_text(": ").list() {
      if at > 0 and rng.chance(0.3) {
        first_slip = first_slip else index + 1
        text.add(":")
      } else if at > 0 {
        text.add(": ")
      }

      text.add(piece)
    }

    text.add("\n")
  }

  expect mistake_in(text).starts_with(first_slip.map(number => "{number}: ") else "none")
}
