// The forms that the committee has declared to be one part.

// `declared` holds the lines as they were written, and `line_of` says which one each form is in.
pub type Variants { pub readonly declared: List<List<Text>> = [], line_of: Map<Text, Size> = Map() }
  claim every form, line in @line_of { line < @declared.size and @declared[line].has(form) }
  claim every line, forms in @declared {
    every form in forms { @line_of.get(form) == line }
  }

pub data DeclaredTwice { form: Text }

pub spec fn Variants.are_one_part(self, a: Text, b: Text) -> Bool {
  a == b or any forms in @declared { forms.has(a) and forms.has(b) }
}

pub fn Variants.new() -> Variants {
  claim result.declared.is_empty()

  Variants {}
}

// Adds a line of forms, unless one of them has been declared already.
pub fn Variants.declare(edit self, forms: [Text]) {
  claim if succeeds { @declared == old @declared + [forms] }

  for at, form in forms {
    if @line_of.has(form) or forms[..at].has(form) { fail DeclaredTwice { form } }
  }

  line = @declared.size
  for at, form in forms {
    invariant every other: Text {
      @line_of.get(other)
        == if forms[..at].has(other) { some(line) } else { (old @line_of).get(other) }
    }

    @line_of[form] = line
  }

  @declared.push(forms)
}

// Names the part that a written form spells. A part with variants goes by its first declared form.
pub spec fn Variants.part_name(self, form: Text) -> Text {
  if @declared.first_where(forms => forms.has(form)) is some(forms) { forms[0] } else { form }
}

// Two forms count as one part just when they're the same, or were declared on one line.
pub proof fn Variants.parts_are_as_declared(self, a: Text, b: Text) {
  claim (@part_name(a) == @part_name(b)) == @are_one_part(a, b)
}

pub fn Variants.part_of(self, form: Str) -> Text {
  claim result == @part_name(form)

  if @line_of.get(form) is some(line) { @declared[line][0] } else { form }
}

// All the ways to write the part that this form spells.
pub fn Variants.forms_of(self, form: Str) -> List<Text> {
  if @line_of.get(form) is some(line) { @declared[line] } else { [form] }
}

pub fn Variants.all_forms(self) -> List<Text> { @line_of.keys() }
