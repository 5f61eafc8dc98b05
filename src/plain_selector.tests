// The plain parser, which reads a compound at a time. selector.tests compares the quick one with
// it.

import ./selector { Relation, Specificity, SyntaxError }

// What a selector asks of one element, as "form.compact" does. The relation leads to that element
// from the one on its right. For the last compound, which is the element being styled, it's :same.
pub data Compound { relation: Relation, kind: Str?, classes: List<Str> }

pub data Selector { compounds: List<Compound> }

const spaces = ascii_set(" \t\n\r\u{c}")

// Reads one selector, or several with commas between them.
pub fn parse(text: Str) -> List<Selector> fails SyntaxError {
  var reader = Reader { text, offset: 0 }
  var selectors: List<Selector> = [reader.selector()]
  while reader.eat(',') { selectors.push(reader.selector()) }
  selectors
}

pub fn Selector.specificity(self) -> Specificity {
  Specificity {
    classes: @compounds.flat_map(compound => compound.classes).size,
    kinds: @compounds.count(compound => compound.kind is not none),
  }
}

type Reader { text: Str, offset: Size } where offset <= text.size

// Reads as far as a comma or the end of the text.
fn Reader.selector(edit self) -> Selector fails SyntaxError {
  var compounds = List<Compound>()
  _ = @skip_spaces()
  loop {
    compound = @compound()
    relation = compound.relation
    compounds.push(compound)
    if relation == :same { return Selector { compounds } }
  }
}

// Reads a compound, and the combinator after it.
fn Reader.compound(edit self) -> Compound fails SyntaxError {
  is_universal = @eat('*')
  kind = if is_universal { none } else { @name() }
  var classes = List<Str>()
  while @eat('.') {
    classes.push(@name() else fail SyntaxError { offset: @offset })
  }

  if not is_universal and kind is none and classes.is_empty() {
    fail SyntaxError { offset: @offset }
  }

  Compound { relation: @combinator(), kind, classes }
}

fn Reader.combinator(edit self) -> Relation fails SyntaxError {
  has_space = @skip_spaces()
  if @offset == @text.size or @text[@offset] == ',' { return :same }
  if @eat('>') {
    _ = @skip_spaces()
    return :parent
  }

  if has_space { :ancestor } else { fail SyntaxError { offset: @offset } }
}

fn Reader.name(edit self) -> Str? {
  start = @offset
  while @text.get(@offset) is some(byte) and is_name_byte(byte) { @offset += 1 }
  if @offset == start { none } else { @text.slice(start, @offset) }
}

fn is_name_byte(byte: u8) -> Bool {
  byte.is_letter() or byte.is_digit() or byte is '-' | '_' or byte >= 0x80
}

fn Reader.eat(edit self, byte: u8) -> Bool {
  if @text.get(@offset) != byte { return false }
  @offset += 1
  true
}

// Returns whether there were any.
fn Reader.skip_spaces(edit self) -> Bool {
  start = @offset
  @offset = @text.bytes.skip(start, spaces)
  @offset > start
}
