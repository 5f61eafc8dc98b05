// Resolves elements against one sheet.

import ./cascade { Cascade, Winner }
import ./lineage { Lineage }
import ./search { Search }
import ./sheet { Parts, Sheet }

// The classes are separated by spaces, as in HTML's class attribute.
pub data Element { kind: Str, classes: Str = "" }

// Stands at one element of a document. It borrows the sheet, and has scratch space in proportion to
// the sheet's names, so make one for many elements. Each thread needs its own.
pub type Resolver { parts: Parts, lineage: Lineage, search: Search, cascade: Cascade }

// Starts outside the document.
pub fn Resolver.new(compiled: Sheet) -> Resolver {
  parts = sheet.parts_of(compiled)
  Resolver {
    parts,
    lineage: Lineage.new(parts.names.count()),
    search: Search.new(),
    cascade: Cascade.new(parts.styles),
  }
}

// Returns the appearance of a path's last element. The path starts with the outermost ancestor, and
// replaces any elements that were entered before.
pub fn Resolver.resolve(edit self, path: [Element]) -> List<Winner> {
  while @depth() > 0 { @leave() }
  for element in path { @enter(element) }
  @appearance()
}

// Moves to a child of the current element. To style a whole document, `enter` and `leave` are
// quicker than `resolve`, since they look up each element's names only once.
pub fn Resolver.enter(edit self, element: Element) {
  @lineage.enter()
  if @parts.names.find(:kind, element.kind) is some(name) { @lineage.add_name(name) }
  for class in element.classes.words() {
    if @parts.names.find(:class, class) is some(name) { @lineage.add_name(name) }
  }
}

// Moves back to the current element's parent.
pub fn Resolver.leave(edit self) {
  require @depth() > 0

  @lineage.leave()
}

// How many elements have been entered and not left.
pub fn Resolver.depth(self) -> Size { @lineage.size() }

// Returns each property that a rule gives the current element, in byte order. Outside the document,
// there are none.
pub fn Resolver.appearance(edit self) -> List<Winner> {
  @search.run(@parts.tree, @lineage)
  for node in @search.found {
    (first, end) = @parts.tree.entries(node)
    for entry in first..end { @cascade.add(@parts.styles, entry) }
  }

  @cascade.take_winners(@parts.styles)
}
