// Reads selectors, such as "form.compact > fieldset .label".

must not panic

// Where to look for an element, starting from one that has already been found.
pub type Relation = same | parent | ancestor

// One thing that a selector asks of an element: a kind, a class, or "*" if it asks for neither. Its
// word is at start..end in the text. The relation leads to that element from the one that the next
// term is about. For a selector's last term, which is about the element being styled, it's :same.
pub data Term { is_class: Bool, start: Size, end: Size, relation: Relation }

// Fields are compared in order, so one class beats any number of kinds.
pub data Specificity { classes: Int, kinds: Int }

pub Specificity is Ordered

// The offset is that of the first byte that can't be understood.
pub data SyntaxError { offset: Size }

// Other punctuation is refused, since it means something in CSS. Taking "a:hover" for the name of a
// kind would make a rule that silently never applies.
const name_enders =
  ascii_set_where(byte => not (byte.is_letter() or byte.is_digit() or byte is '-' | '_'))

// Reads one selector, or several with commas between them.
pub type Reader { text: [u8], offset: Size } where offset <= text.size

pub inline fn Reader.new(text: [u8]) -> Reader { Reader { text, offset: 0 } }

pub inline fn Reader.remaining(self) -> Size { @text.size - @offset }

// Reads as far as a comma or the end of the text, and puts the terms in `terms`, from left to
// right.
pub inline fn Reader.selector(edit self, edit terms: List<Term>) -> Specificity fails SyntaxError {
  spec first = old @offset
  claim terminates
  claim @offset >= first
  claim if succeeds { terms.last() is some(last) and last.relation == :same }

  // There's a class for each dot in the text, and a kind for each name that has no dot before it.
  claim if succeeds {
    result.classes == classes_in(@text, first, @offset)
      and result.kinds == kinds_in(@text, first, @offset)
  }

  // It reads the whole selector, and no name or ">" is lost before the first term or after the
  // last.
  claim if succeeds {
    is_at_end(@text, @offset)
      and is_passed_over(@text, first, terms[0].start)
      and is_passed_over(@text, terms[terms.size - 1].end, @offset)
  }

  // Each term has one word. No name is lost between it and the next, and it's about a direct parent
  // exactly when there's a ">" there.
  claim if succeeds {
    (every term in terms { has_one_word(@text, term) })
      and every i in 1..terms.size { is_joined(@text, terms[i - 1], terms[i].start) }
  }

  terms.clear()
  var classes = 0, kinds = 0
  _ = @skip_spaces()
  loop {
    invariant first <= @offset
    invariant classes == classes_in(@text, first, @offset)
      and kinds == kinds_in(@text, first, @offset)
    invariant @text.get(@offset) == '.' or not continues(@text, first, @offset)
    invariant every i in 1..terms.size { is_joined(@text, terms[i - 1], terms[i].start) }
    invariant if terms.last() is some(last) { is_joined(@text, last, @offset) }
    invariant is_passed_over(@text, first, terms.first()?.start else @offset)

    is_universal = @eat('*')
    is_class = @eat('.')
    start = if is_universal and not is_class { @offset - 1 } else { @name() }
    end = @offset
    classes += Int(is_class)
    kinds += Int(not is_class and not is_universal)
    prove classes == classes_in(@text, first, start + 1)
      and kinds == kinds_in(@text, first, start + 1)
    proof counts_nothing(@text, first, start + 1, end)
    relation = @relation()
    proof counts_nothing(@text, first, end, @offset)
    terms.push(Term { is_class, start, end, relation: relation else :same })
    if relation is none { return Specificity { classes, kinds } }
  }
}

// Moves on to the next selector, and returns whether there is one.
pub inline fn Reader.eat_comma(edit self) -> Bool { @eat(',') }

// Reads what lies between two terms. Returns none at the end of a selector.
inline fn Reader.relation(edit self) -> Relation? fails SyntaxError {
  claim @offset >= old @offset
  claim every at in old @offset..@offset { @text[at].is_space() or @text[at] == '>' }
  claim if succeeds {
    (result == :parent) == has_arrow(@text, old @offset, @offset)
  }

  claim if succeeds {
    if result is none {
      is_at_end(@text, @offset)
    } else {
      @offset > old @offset or @text.get(@offset) == '.'
    }
  }

  if @text.get(@offset) == '.' { return :same }
  has_space = @skip_spaces()
  if @offset == @text.size or @text[@offset] == ',' { return none }
  if @eat('>') {
    _ = @skip_spaces()
    return :parent
  }

  if has_space { :ancestor } else { fail SyntaxError { offset: @offset } }
}

// Returns the offset where it starts.
inline fn Reader.name(edit self) -> Size fails SyntaxError {
  claim @offset >= old @offset and every at in old @offset..@offset { is_in_name(@text, at) }
  claim if succeeds { result == old @offset and result < @offset }

  start = @offset
  @offset += @text[start..].find_in_or_end(name_enders)
  if @offset == start { fail SyntaxError { offset: start } }
  start
}

inline fn Reader.eat(edit self, byte: u8) -> Bool {
  is_there = @text.get(@offset) == byte
  @offset += Int(is_there)
  is_there
}

// Returns whether there were any.
inline fn Reader.skip_spaces(edit self) -> Bool {
  claim @offset >= old @offset and result == (@offset > old @offset)
  claim every at in old @offset..@offset { @text[at].is_space() }

  start = @offset
  while @text.get(@offset) is some(byte) and byte.is_space() { @offset += 1 }
  @offset > start
}

spec fn classes_in(text: [u8], first: Int, end: Int) -> Int {
  decreases max(end - first, 0)

  if end <= first {
    0
  } else {
    classes_in(text, first, end - 1) + Int(text.get(end - 1) == '.')
  }
}

spec fn kinds_in(text: [u8], first: Int, end: Int) -> Int {
  decreases max(end - first, 0)

  if end <= first {
    0
  } else {
    kinds_in(text, first, end - 1) + Int(starts_kind(text, first, end - 1))
  }
}

spec fn starts_kind(text: [u8], first: Int, at: Int) -> Bool {
  is_in_name(text, at) and not continues(text, first, at)
}

// Whether the byte before this one is a dot, or part of a name.
spec fn continues(text: [u8], first: Int, at: Int) -> Bool {
  at > first and (text.get(at - 1) == '.' or is_in_name(text, at - 1))
}

spec fn is_in_name(text: [u8], at: Int) -> Bool {
  text.get(at) is some('a'..='z' | 'A'..='Z' | '0'..='9' | '-' | '_' | 0x80..=0xff)
}

spec fn is_joined(text: [u8], term: Term, next: Int) -> Bool {
  term.end <= next
    and not has_name(text, term.end, next)
    and (term.relation == :parent) == has_arrow(text, term.end, next)
}

spec fn has_one_word(text: [u8], term: Term) -> Bool {
  if term.end == term.start + 1 and text.get(term.start) == '*' { return not term.is_class }
  term.start < term.end and every at in term.start..term.end { is_in_name(text, at) }
}

spec fn is_at_end(text: [u8], at: Int) -> Bool { at == text.size or text.get(at) == ',' }

spec fn is_passed_over(text: [u8], start: Int, end: Int) -> Bool {
  not has_name(text, start, end) and not has_arrow(text, start, end)
}

spec fn has_name(text: [u8], start: Int, end: Int) -> Bool {
  any at in start..end { is_in_name(text, at) }
}

spec fn has_arrow(text: [u8], start: Int, end: Int) -> Bool {
  any at in start..end { text.get(at) == '>' }
}

proof fn counts_nothing(text: [u8], first: Int, start: Int, end: Int) {
  require first <= start <= end
  require every at in start..end { text.get(at) != '.' and not starts_kind(text, first, at) }
  decreases end - start
  claim classes_in(text, first, end) == classes_in(text, first, start)
  claim kinds_in(text, first, end) == kinds_in(text, first, start)

  if start < end { counts_nothing(text, first, start, end - 1) }
}
