// The plain parser, which reads a compound at a time. selector.tests compares the quick one with
// it.

import ./selector { Relation, Role, Specificity, SyntaxError }

// What a selector asks of one element, as "form.compact" does. The relation leads to that element
// from the one on its right. For the last compound, which is the element being styled, it's :same.
pub data Compound { relation: Relation, kind: Str?, parts: List<Part> }

pub data Part { role: Role, name: Text, value: Text = "", is_negated: Bool = false }

pub data Selector { compounds: List<Compound> }

const spaces = ascii_set(" \t\n\r\u{c}")

// Reads one selector, or several with commas between them.
pub fn parse(text: Str) -> List<Selector> fails SyntaxError {
  var reader = Reader { text, offset: 0 }
  var selectors: List<Selector> = [reader.selector()]
  while reader.eat(',') { selectors.push(reader.selector()) }
  selectors
}

pub fn Selector.specificity(self) -> Specificity {
  parts = @compounds.flat_map(compound => compound.parts)
  ids = parts.count(part => part.role == :id)
  negated_kinds = parts.count(part => part.role == :kind)
  Specificity {
    ids,
    classes: parts.size - ids - negated_kinds,
    kinds: @compounds.count(compound => compound.kind is not none) + negated_kinds,
  }
}

type Reader { text: Str, offset: Size } where offset <= text.size

// Reads as far as a comma or the end of the text.
fn Reader.selector(edit self) -> Selector fails SyntaxError {
  var compounds = List<Compound>()
  _ = @skip_spaces()
  loop {
    compound = @compound()
    relation = compound.relation
    compounds.push(compound)
    if relation == :same { return Selector { compounds } }
  }
}

// Reads a compound, and the combinator after it.
fn Reader.compound(edit self) -> Compound fails SyntaxError {
  is_universal = @eat('*')
  kind = if is_universal { none } else { @name() }
  var parts = List<Part>()
  while @part() is some(part) { parts.push(part) }
  if not is_universal and kind is none and parts.is_empty() { @refuse() }
  Compound { relation: @combinator(), kind, parts }
}

fn Reader.part(edit self) -> Part? fails SyntaxError {
  part = try @simple()
  if part != bare_not { return part }
  if not @eat('(') { @refuse() }
  _ = @skip_spaces()
  inner = @simple() else Part { role: :kind, name: @name() else @refuse() }
  if inner == bare_not { @refuse() }
  _ = @skip_spaces()
  if not @eat(')') { @refuse() }
  Part { ..inner, is_negated: true }
}

const bare_not = Part { role: :state, name: "not" }

fn Reader.simple(edit self) -> Part? fails SyntaxError {
  if @eat('.') { return Part { role: :class, name: @name() else @refuse() } }
  if @eat('#') { return Part { role: :id, name: @name() else @refuse() } }
  if @eat('[') { return @attribute() }
  if not @eat(':') { return none }
  Part { role: :state, name: @name() else @refuse() }
}

fn Reader.attribute(edit self) -> Part fails SyntaxError {
  _ = @skip_spaces()
  name = @name() else @refuse()
  _ = @skip_spaces()
  if @eat(']') { return Part { role: :attribute, name } }
  role: Role = if @eat('^') { :prefix } else { :value }
  if not @eat('=') { @refuse() }
  _ = @skip_spaces()
  value = if @eat('"') {
    @quoted('"')
  } else if @eat('\'') {
    @quoted('\'')
  } else {
    @name() else @refuse()
  }

  _ = @skip_spaces()
  if not @eat(']') { @refuse() }
  Part { role, name, value }
}

fn Reader.quoted(edit self, quote: u8) -> Str fails SyntaxError {
  start = @offset
  while not @eat(quote) {
    if @offset == @text.size or @text[@offset] is '\\' | '\n' | '\r' { @refuse() }
    @offset += 1
  }

  @text[start..@offset - 1]
}

fn Reader.refuse(self) -> never fails SyntaxError { fail SyntaxError { offset: @offset } }

fn Reader.combinator(edit self) -> Relation fails SyntaxError {
  has_space = @skip_spaces()
  if @offset == @text.size or @text[@offset] == ',' { return :same }
  if @eat('>') {
    _ = @skip_spaces()
    return :parent
  }

  if has_space { :ancestor } else { fail SyntaxError { offset: @offset } }
}

fn Reader.name(edit self) -> Str? {
  start = @offset
  while @text.get(@offset) is some(byte) and is_name_byte(byte) { @offset += 1 }
  if @offset == start { none } else { @text.slice(start, @offset) }
}

fn is_name_byte(byte: u8) -> Bool {
  byte.is_letter() or byte.is_digit() or byte is '-' | '_' or byte >= 0x80
}

fn Reader.eat(edit self, byte: u8) -> Bool {
  if @text.get(@offset) != byte { return false }
  @offset += 1
  true
}

// Returns whether there were any.
fn Reader.skip_spaces(edit self) -> Bool {
  start = @offset
  @offset = @text.bytes.skip(start, spaces)
  @offset > start
}
