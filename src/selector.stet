// Reads selectors, such as "form#order > fieldset .label[title]".

must not panic

// Where to look for an element, starting from one that has already been found.
pub type Relation = same | parent | ancestor

// What a simple selector looks at. These are written as *, a, .a, #a, :a, [a], [a=b] and [a^=b].
pub type Role = universal | kind | class | id | state | attribute | value | prefix

// A part of the text.
pub data Span { start: Size = 0, end: Size = 0 }

// A simple selector. The value leaves out its quotes, and is only for :value and :prefix.
pub data Simple { role: Role, name: Span, value: Span = Span {}, whole: ProofOnly<Span> }

// One thing that a selector asks of an element. There's only one for "*" if it asks nothing else.
// The relation leads to that element from the one that the next term is about. For a selector's
// last term, which is about the element being styled, it's :same.
pub data Term { simple: Simple, is_negated: Bool, relation: Relation, whole: ProofOnly<Span> }

// Fields are compared in order, so one id beats any number of classes, and one class any number of
// kinds. States and attribute tests count as classes.
pub data Specificity { ids: Int = 0, classes: Int, kinds: Int }

pub Specificity is Ordered

// The offset is that of the first byte that can't be understood.
pub data SyntaxError { offset: Size }

// Other punctuation is refused, since it means something in CSS. Taking "a+b" for the name of a
// kind would make a rule that silently never applies.
const name_enders =
  ascii_set_where(byte => not (byte.is_letter() or byte.is_digit() or byte is '-' | '_'))

// A backslash would start an escape in CSS, and a line can't end inside quotes there.
const quoted_enders = ascii_set("\\\n\r")

const negation = ":not"

// Reads one selector, or several with commas between them.
pub type Reader { text: [u8], offset: Size } where offset <= text.size

pub inline fn Reader.new(text: [u8]) -> Reader { Reader { text, offset: 0 } }

pub inline fn Reader.remaining(self) -> Size { @text.size - @offset }

// Reads as far as a comma or the end of the text, and puts the terms in `terms`, from left to
// right.
pub inline fn Reader.selector(edit self, edit terms: List<Term>) -> Specificity fails SyntaxError {
  spec first = old @offset
  claim terminates
  claim @offset >= first
  claim if succeeds { terms.last() is some(last) and last.relation == :same }

  // Each term counts once, as what it is, whether or not it's negated.
  claim if succeeds { is_count_of(terms, result) }

  // It reads the whole selector, and nothing is lost before the first term or after the last.
  claim if succeeds {
    is_at_end(@text, @offset)
      and is_passed_over(@text, first, terms[0].whole.start)
      and is_passed_over(@text, terms[terms.size - 1].whole.end, @offset)
  }

  // Each term is just what's written in its place. Nothing is lost between it and the next, and
  // it's about a direct parent exactly when there's a ">" there, and the same element exactly when
  // there's nothing.
  claim if succeeds {
    (every term in terms { is_term(@text, term) })
      and every i in 1..terms.size { is_joined(@text, terms[i - 1], terms[i].whole.start) }
  }

  terms.clear()
  var ids = 0, classes = 0, kinds = 0
  _ = @skip_spaces()
  loop {
    invariant first <= @offset and terms.size <= @offset
    invariant every term in terms { is_term(@text, term) }
    invariant every i in 1..terms.size { is_joined(@text, terms[i - 1], terms[i].whole.start) }
    invariant if terms.last() is some(last) {
      is_joined(@text, last, @offset) and (last.relation != :same or @next_role() != :kind)
    }

    invariant is_passed_over(@text, first, terms.first()?.whole.start else @offset)
    decreases @remaining()

    is_universal = @eat('*') and @next_role() == :kind
    start = @offset - Int(is_universal)
    is_negated = @is_at_not()
    simple = if is_universal {
      star = Span { start, end: @offset }
      Simple { role: :universal, name: star, whole: proof_only(star) }
    } else if is_negated {
      @negation()
    } else {
      @simple()
    }

    spec whole = Span { start, end: @offset }
    ids += Int(simple.role == :id)
    classes += Int(simple.role is :class | :state | :attribute | :value | :prefix)
    kinds += Int(simple.role == :kind)
    relation = @relation()
    terms.push(Term { simple, is_negated, relation: relation else :same, whole: proof_only(whole) })
    if relation is none { return Specificity { ids, classes, kinds } }
  }
}

// Moves on to the next selector, and returns whether there is one.
pub inline fn Reader.eat_comma(edit self) -> Bool { @eat(',') }

// The role that the next byte introduces. A kind has no such byte.
inline fn Reader.next_role(self) -> Role {
  match @text.get(@offset) else 0 {
    '.' => :class
    '#' => :id
    ':' => :state
    '[' => :attribute
    else => :kind
  }
}

// Whether ":not" is next, and isn't just the start of a state such as ":notable".
inline fn Reader.is_at_not(self) -> Bool {
  claim result == is_not(@text, @offset)
  claim if result { @remaining() >= negation.size }

  @text.get(@offset) == ':'
    and @text[@offset..].starts_with(negation)
    and name_enders.has(@text.get(@offset + negation.size) else ' ')
}

// Reads ":not(X)", and returns X.
fn Reader.negation(edit self) -> Simple fails SyntaxError {
  require @remaining() >= negation.size
  proved require is_not(@text, @offset)
  claim terminates
  claim @offset >= old @offset
  claim if succeeds { is_negation(@text, result, old @offset, @offset) }

  @offset += negation.size
  @demand('(')
  _ = @skip_spaces()
  if @is_at_not() { fail SyntaxError { offset: @offset + negation.size } }
  simple = @simple()
  _ = @skip_spaces()
  @demand(')')
  simple
}

// Reads any simple selector but "*".
inline fn Reader.simple(edit self) -> Simple fails SyntaxError {
  claim @offset >= old @offset
  claim if succeeds { is_simple(@text, result) and result.role != :universal }
  claim if succeeds {
    result.whole.start == old @offset and result.whole.end == @offset
  }

  (start, role) = (@offset, @next_role())
  if role == :attribute { return @attribute() }
  @offset += Int(role != :kind)
  name = @name()
  Simple { role, name, whole: proof_only(Span { start, end: @offset }) }
}

inline fn Reader.attribute(edit self) -> Simple fails SyntaxError {
  claim @offset >= old @offset
  claim if succeeds {
    is_simple(@text, result) and result.role is :attribute | :value | :prefix
  }

  claim if succeeds {
    result.whole.start == old @offset and result.whole.end == @offset
  }

  start = @offset
  @demand('[')
  _ = @skip_spaces()
  name = @name()
  _ = @skip_spaces()
  var role = Role.attribute, value = Span {}
  if @text.get(@offset) is some('=' | '^') {
    role = if @eat('^') { :prefix } else { :value }
    @demand('=')
    _ = @skip_spaces()
    value = @value()
    _ = @skip_spaces()
  }

  @demand(']')
  Simple { role, name, value, whole: proof_only(Span { start, end: @offset }) }
}

inline fn Reader.value(edit self) -> Span fails SyntaxError {
  claim @offset >= old @offset
  claim if succeeds { is_value(@text, result, old @offset, @offset) }

  quote = @text.get(@offset) else 0
  if quote is not '"' | '\'' { return @name() }
  @offset += 1
  start = @offset
  while @text.get(@offset) is some(byte) and byte != quote and not quoted_enders.has(byte) {
    @offset += 1
  }

  @demand(quote)
  Span { start, end: @offset - 1 }
}

// Reads what lies between two terms. Returns none at the end of a selector.
inline fn Reader.relation(edit self) -> Relation? fails SyntaxError {
  claim @offset >= old @offset
  claim every at in old @offset..@offset { @text[at].is_space() or @text[at] == '>' }
  claim if succeeds {
    (result == :parent) == has_arrow(@text, old @offset, @offset)
  }

  claim if succeeds {
    if result is none {
      is_at_end(@text, @offset)
    } else if result == :same {
      @offset == old @offset and @next_role() != :kind
    } else {
      @offset > old @offset
    }
  }

  if @next_role() != :kind { return :same }
  has_space = @skip_spaces()
  if @offset == @text.size or @text[@offset] == ',' { return none }
  if @eat('>') {
    _ = @skip_spaces()
    return :parent
  }

  if has_space { :ancestor } else { fail SyntaxError { offset: @offset } }
}

inline fn Reader.name(edit self) -> Span fails SyntaxError {
  claim @offset >= old @offset
  claim if succeeds {
    result.start == old @offset and result.end == @offset and is_name(@text, result)
  }

  start = @offset
  @offset += @text[start..].find_in_or_end(name_enders)
  if @offset == start { fail SyntaxError { offset: start } }
  Span { start, end: @offset }
}

inline fn Reader.demand(edit self, byte: u8) fails SyntaxError {
  if not @eat(byte) { fail SyntaxError { offset: @offset } }
}

inline fn Reader.eat(edit self, byte: u8) -> Bool {
  is_there = @text.get(@offset) == byte
  @offset += Int(is_there)
  is_there
}

// Returns whether there were any.
inline fn Reader.skip_spaces(edit self) -> Bool {
  claim @offset >= old @offset and result == (@offset > old @offset)
  claim every at in old @offset..@offset { @text[at].is_space() }

  start = @offset
  while @text.get(@offset) is some(byte) and byte.is_space() { @offset += 1 }
  @offset > start
}

spec fn is_count_of(terms: [Term], counts: Specificity) -> Bool {
  counts.ids == terms.count(term => term.simple.role == :id)
    and counts.classes
      == terms.count(term => term.simple.role is :class | :state | :attribute | :value | :prefix)
    and counts.kinds == terms.count(term => term.simple.role == :kind)
}

spec fn is_term(text: [u8], term: Term) -> Bool {
  opaque

  (start, end) = (term.whole.start, term.whole.end)
  if term.is_negated { return is_negation(text, term.simple, start, end) }
  is_simple(text, term.simple)
    and term.simple.whole.start == start
    and term.simple.whole.end == end
    and not is_not(text, start)
}

spec fn is_negation(text: [u8], simple: Simple, start: Int, end: Int) -> Bool {
  is_not(text, start)
    and text.get(start + 4) == '('
    and is_blank(text, start + 5, simple.whole.start)
    and is_simple(text, simple)
    and simple.role != :universal
    and not is_not(text, simple.whole.start)
    and is_blank(text, simple.whole.end, end - 1)
    and text.get(end - 1) == ')'
}

spec fn is_not(text: [u8], at: Int) -> Bool {
  text.slice(at, at + 4) is some([':', 'n', 'o', 't']) and not is_in_name(text, at + 4)
}

// Whether every byte of its place is accounted for.
spec fn is_simple(text: [u8], simple: Simple) -> Bool {
  opaque

  claim if result { simple.whole.start < simple.whole.end }

  (start, end, name) = (simple.whole.start, simple.whole.end, simple.name)
  sign = text.get(start)
  follows_sign = is_name(text, name) and name.start == start + 1 and name.end == end
  is_in_brackets = is_name(text, name)
    and sign == '['
    and is_blank(text, start + 1, name.start)
    and name.end < end
    and text.get(end - 1) == ']'

  match simple.role {
    :universal => sign == '*' and name.start == start and name.end == end and end == start + 1
    :kind => is_name(text, name) and name.start == start and name.end == end
    :class => sign == '.' and follows_sign
    :id => sign == '#' and follows_sign
    :state => sign == ':' and follows_sign
    :attribute => is_in_brackets and is_blank(text, name.end, end - 1)
    :value | :prefix => is_in_brackets and gives_value(text, simple, name.end, end - 1)
  }
}

// Whether there's just its "=" or "^=" and its value at start..end, with any white space around
// them.
spec fn gives_value(text: [u8], simple: Simple, start: Int, end: Int) -> Bool {
  (value, carets) = (simple.value, Int(simple.role == :prefix))
  quotes = Int(text.get(value.start - 1) is some('"' | '\''))
  is_value(text, value, value.start - quotes, value.end + quotes)
    and is_blank(text, value.end + quotes, end)
    and any at in start..value.start {
      is_blank(text, start, at - carets)
        and (carets == 0 or text.get(at - 1) == '^')
        and text.get(at) == '='
        and is_blank(text, at + 1, value.start - quotes)
    }
}

spec fn is_value(text: [u8], value: Span, start: Int, end: Int) -> Bool {
  quote = text.get(start)
  if quote is not some('"' | '\'') {
    return is_name(text, value) and value.start == start and value.end == end
  }

  start + 1 == value.start <= value.end == end - 1
    and text.get(value.end) == quote
    and every at in value.start..value.end {
      text.get(at) != quote and text.get(at) is not some('\\' | '\n' | '\r')
    }
}

// A name goes on for as long as it can.
spec fn is_name(text: [u8], name: Span) -> Bool {
  name.start < name.end <= text.size
    and (every at in name.start..name.end { is_in_name(text, at) })
    and not is_in_name(text, name.end)
}

spec fn is_in_name(text: [u8], at: Int) -> Bool {
  text.get(at) is some('a'..='z' | 'A'..='Z' | '0'..='9' | '-' | '_' | 0x80..=0xff)
}

spec fn is_blank(text: [u8], start: Int, end: Int) -> Bool {
  start <= end and every at in start..end { text.get(at) is some(byte) and byte.is_space() }
}

spec fn is_joined(text: [u8], term: Term, next: Int) -> Bool {
  asks_nothing(text, term.whole.end, next)
    and (term.relation == :parent) == has_arrow(text, term.whole.end, next)
    and (term.relation == :same) == (term.whole.end == next)
}

spec fn is_at_end(text: [u8], at: Int) -> Bool { at == text.size or text.get(at) == ',' }

spec fn is_passed_over(text: [u8], start: Int, end: Int) -> Bool {
  asks_nothing(text, start, end) and not has_arrow(text, start, end)
}

spec fn asks_nothing(text: [u8], start: Int, end: Int) -> Bool {
  start <= end and every at in start..end {
    text.get(at) is some(byte) and (byte.is_space() or byte is '>' | '*')
  }
}

spec fn has_arrow(text: [u8], start: Int, end: Int) -> Bool {
  any at in start..end { text.get(at) == '>' }
}
