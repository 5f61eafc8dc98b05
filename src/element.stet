// An element of a document, as a caller describes it.

// The classes are separated by spaces, as in HTML's class attribute, and so are the states. An
// empty id means none. Each attribute is a name and a value, and if a name is given twice, the
// first counts.
pub data Element {
  kind: Str,
  classes: Str = "",
  id: Str = "",
  attributes: [(Text, Text)] = [],
  states: Str = "",
}
