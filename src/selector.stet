// Reads selectors, such as "form.compact > fieldset .label".

must not panic

// Where to look for an element, starting from one that has already been found.
pub type Relation = same | parent | ancestor

// One thing that a selector asks of an element: a kind, a class, or "*" if it asks for neither. Its
// word is at start..end in the text. The relation leads to that element from the one that the next
// term is about. For a selector's last term, which is about the element being styled, it's :same.
pub data Term { is_class: Bool, start: Size, end: Size, relation: Relation }

// Fields are compared in order, so one class beats any number of kinds.
pub data Specificity { classes: Int, kinds: Int }

pub Specificity is Ordered

// The offset is that of the first byte that can't be understood.
pub data SyntaxError { offset: Size }

// Other punctuation is refused, since it means something in CSS. Taking "a:hover" for the name of a
// kind would make a rule that silently never applies.
const name_enders =
  ascii_set_where(byte => not (byte.is_letter() or byte.is_digit() or byte is '-' | '_'))

// Reads one selector, or several with commas between them.
pub type Reader { text: [u8], offset: Size } where offset <= text.size

pub inline fn Reader.new(text: [u8]) -> Reader { Reader { text, offset: 0 } }

// Reads as far as a comma or the end of the text, and puts the terms in `terms`, from left to
// right.
pub inline fn Reader.selector(edit self, edit terms: List<Term>) -> Specificity fails SyntaxError {
  claim if succeeds { terms.last() is some(last) and last.relation == :same }

  terms.clear()
  var classes = 0, kinds = 0
  _ = @skip_spaces()
  loop {
    is_universal = @eat('*')
    is_class = @eat('.')
    start = if is_universal and not is_class { @offset - 1 } else { @name() }
    end = @offset
    classes += Int(is_class)
    kinds += Int(not is_class and not is_universal)
    relation = @relation()
    terms.push(Term { is_class, start, end, relation: relation else :same })
    if relation is none { return Specificity { classes, kinds } }
  }
}

// Moves on to the next selector, and returns whether there is one.
pub inline fn Reader.eat_comma(edit self) -> Bool { @eat(',') }

// Reads what lies between two terms. Returns none at the end of a selector.
inline fn Reader.relation(edit self) -> Relation? fails SyntaxError {
  if @text.get(@offset) == '.' { return :same }
  has_space = @skip_spaces()
  if @offset == @text.size or @text[@offset] == ',' { return none }
  if @eat('>') {
    _ = @skip_spaces()
    return :parent
  }

  if has_space { :ancestor } else { fail SyntaxError { offset: @offset } }
}

// Returns the offset where it starts.
inline fn Reader.name(edit self) -> Size fails SyntaxError {
  start = @offset
  @offset += @text[start..].find_in_or_end(name_enders)
  if @offset == start { fail SyntaxError { offset: start } }
  start
}

inline fn Reader.eat(edit self, byte: u8) -> Bool {
  is_there = @text.get(@offset) == byte
  @offset += Int(is_there)
  is_there
}

// Returns whether there were any.
inline fn Reader.skip_spaces(edit self) -> Bool {
  start = @offset
  while @text.get(@offset) is some(byte) and byte.is_space() { @offset += 1 }
  @offset > start
}
