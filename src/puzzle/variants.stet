// The forms that the committee has declared to be one part.

// `declared` holds the lines as they were written, and `line_of` says which one each form is in.
pub type Variants { pub readonly declared: List<List<Text>> = [], line_of: Map<Text, Size> = Map() }
  claim every form, line in @line_of { line < @declared.size and @declared[line].has(form) }
  claim every line, forms in @declared {
    every form in forms { @line_of.get(form) == line }
  }

pub data DeclaredTwice { form: Text }

pub spec fn Variants.are_one_part(self, a: Text, b: Text) -> Bool {
  a == b or any forms in @declared { forms.has(a) and forms.has(b) }
}

// All the forms of `a` and of `b` are now one part, and nothing else has changed.
pub spec fn Variants.joins(self, earlier: Variants, a: Text, b: Text) -> Bool {
  every x: Text {
    every y: Text {
      @are_one_part(x, y)
        == (earlier.are_one_part(x, y)
          or (earlier.are_one_part(x, a) and earlier.are_one_part(y, b))
          or (earlier.are_one_part(x, b) and earlier.are_one_part(y, a)))
    }
  }
}

pub fn Variants.new() -> Variants {
  claim result.declared.is_empty()

  Variants {}
}

// Adds a line of forms, unless one of them has been declared already.
pub fn Variants.declare(edit self, forms: [Text]) {
  claim if succeeds { @declared == old @declared + [forms] }

  for at, form in forms {
    if @line_of.has(form) or forms[..at].has(form) { fail DeclaredTwice { form } }
  }

  line = @declared.size
  for at, form in forms {
    invariant every other: Text {
      @line_of.get(other)
        == if forms[..at].has(other) { some(line) } else { (old @line_of).get(other) }
    }

    @line_of[form] = line
  }

  @declared.push(forms)
}

// Names the part that a written form spells. A part with variants goes by its first declared form.
pub spec fn Variants.part_name(self, form: Text) -> Text {
  if @declared.first_where(forms => forms.has(form)) is some(forms) { forms[0] } else { form }
}

// Two forms count as one part just when they're the same, or were declared on one line.
pub proof fn Variants.parts_are_as_declared(self, a: Text, b: Text) {
  claim (@part_name(a) == @part_name(b)) == @are_one_part(a, b)
}

pub fn Variants.part_of(self, form: Str) -> Text {
  claim result == @part_name(form)

  if @line_of.get(form) is some(line) { @declared[line][0] } else { form }
}

// All the ways to write the part that this form spells.
pub fn Variants.forms_of(self, form: Str) -> List<Text> {
  if @line_of.get(form) is some(line) { @declared[line] } else { [form] }
}

pub fn Variants.all_forms(self) -> List<Text> { @line_of.keys() }

// These variants, once the parts that `a` and `b` spell have been declared to be one.
pub fn Variants.joining(self, a: Text, b: Text) -> Variants {
  claim result.joins(self, a, b)

  if @part_of(a) == @part_of(b) { return self }
  apart = @declared.filter(forms => not forms.has(a) and not forms.has(b))
  var joined = Variants()
  for forms in apart + [@forms_of(a) + @forms_of(b)] {
    joined.declare(forms) catch _ { panic("two parts share a form") }
  }

  joined
}

test "joining two parts brings all their forms together, and leaves the others" {
  var variants = Variants()
  for line in ["mi me", "ta te", "lo lu"] { variants.declare(line.words().map(form => "{form}")) }
  expect variants.joining("me", "te").declared == [["lo", "lu"], ["mi", "me", "ta", "te"]]
  expect variants.joining("ma", "me").forms_of("mi") == ["ma", "mi", "me"]
  expect variants.joining("ka", "ko").declared == variants.declared + [["ka", "ko"]]
  expect variants.joining("me", "mi") == variants
}
