// Resolves elements against one sheet. The tree is only searched for an element that's unlike any
// that came before, in its own text or marks or in its ancestors'.

import ./appearance
import ./cascade { Cascade, Winner }
import ./element { Element }
import ./history { History }
import ./lineage { Lineage }
import ./looks { Looks }
import ./marks { Divided, Marks }
import ./matches { Matches }
import ./records { Spelling }
import ./room
import ./search { Search }
import ./sheet { Parts, Sheet }
import ./styles { Bid }
import ./withheld { Withheld }

const default_cache_bytes = 128 << 20

// Stands at one element of a document. It borrows the sheet, and remembers what it has worked out,
// so make one for many elements. Each thread needs its own.
pub type Resolver {
  parts: Parts,
  // The names of each element that has been entered and not left, outermost first. The history's
  // own path is the same, but for the marks that are left out of its records.
  path: ProofOnly<List<List<u32>>>,
  history: History,
  matches: Matches,
  looks: Looks,
  cache_bytes: Size,
  // How large the cache was when it last had only the open elements.
  kept_bytes: Int,
  // The lineage is only brought up to date for a search. These are the records of its elements.
  lineage: Lineage,
  lineage_records: List<Int>,
  // The names that those elements have.
  lineage_path: ProofOnly<List<List<u32>>>,
  search: Search,
  // The nodes that the search has found and whose conditions are met, and room for testing those.
  matched: List<u32>,
  spare_set: List<u64>,
  cascade: Cascade,
  winning_bids: List<Bid>,
  // The marks of the element or the path that's being entered.
  marks: Marks,
  withheld: Withheld,
  // The names of the element that's being entered.
  new_names: List<u32>,
}
  claim @parts.is_valid() and @history.is_named_by(@parts.names)
  claim @withheld.accounts_for(@parts, @history.path, @path)
  claim @marks.name_count() == @parts.names.count()
  claim @lineage.name_count() == @parts.names.count() and @lineage.shows(@lineage_path)
  claim @lineage_records.size == @lineage_path.size and every depth, record in @lineage_records {
    @history.stands_for(record, @lineage_path[..depth + 1])
  }
  claim @history.records.has_wide_names == (@parts.names.count() > u16.max_value())
  claim @cascade.property_count() == @parts.styles.properties.count() and @cascade.bids.is_empty()
  claim @search.is_idle() and identical(@search.tree, @parts.tree)
  claim @lineage.follows(@search.lineage)
  claim identical(@looks.styles(), @parts.styles)
  // No look that's remembered is ever wrong, whether it's an element's or a list of matches'.
  claim every _, known in @history.records.known {
    known.look == looks.unknown
      or (@looks.added.get(known.look) is some(bids) and appearance.win(bids, @parts, known.path))
  }
  claim every _, list in @matches.lists { @is_look_of(list.nodes, list.look) }
  claim @cache_bytes <= 256 << 20 and @kept_bytes >= 0
  claim every pub method { identical(@parts, old @parts) }

// Starts outside the document. Once the resolver has remembered about `cache_bytes` of elements and
// appearances, it forgets them and starts again. It has no use for more than 256 MB.
pub fn Resolver.new(compiled: Sheet, cache_bytes: Size = default_cache_bytes) -> Resolver {
  claim never panics
  claim terminates
  claim identical(result.parts, sheet.parts_of(compiled)) and result.path.is_empty()

  parts = sheet.parts_of(compiled)
  empty = Lineage.new(parts.names.count())
  search = Search.new(parts.tree, empty)
  Resolver {
    parts,
    path: proof_only([]),
    history: History.new(parts.names.count()),
    matches: Matches.new(),
    looks: Looks.new(parts.styles),
    cache_bytes: min(cache_bytes, history.most_bytes),
    kept_bytes: 0,
    lineage: empty,
    lineage_records: [],
    lineage_path: proof_only([]),
    search,
    matched: [],
    spare_set: [],
    cascade: Cascade.new(parts.styles),
    winning_bids: [],
    marks: Marks.new(parts.names.count()),
    withheld: Withheld.new(parts),
    new_names: [],
  }
}

// Returns the appearance of a path's last element. The path starts with the outermost ancestor, and
// replaces any elements that were entered before.
pub fn Resolver.resolve(edit self, path: [Element]) -> List<Winner> {
  claim never panics except [room.exhausted]
  claim terminates
  claim @path == marks.names_along(path, @parts.names)
  claim appearance.is_right(result, @parts, @path)

  // The copy for a path with no ids, states or attributes has no loops over marks.
  if path.all(element => marks.are_absent(element)) {
    @enter_plain_path(path)
  } else {
    @enter_marked_path(path)
  }

  @appearance()
}

// Moves to a child of the current element. To style a whole document, `enter` and `leave` are
// quicker than `resolve`, since they look at each element only once.
pub inline fn Resolver.enter(edit self, element: Element) {
  claim never panics
  claim terminates
  claim @path == old @path + [marks.names_of(element, @parts.names)]

  if not marks.are_absent(element) {
    @enter_marked(element)
  } else if @history.enter_known(Spelling.of(element)) {
    spec entered = [marks.names_of(element, @parts.names)]
    proof @withheld.needs_no_doubts(@parts, old @history.path, @path, entered)
    @path = proof_only(@path + entered)
  } else {
    @enter_new(element, none)
  }
}

// Moves back to the current element's parent.
pub fn Resolver.leave(edit self) {
  require @depth() > 0
  claim never panics
  claim @path == (old @path)[..(old self).depth() - 1]

  @withheld.leave_to(proof_only(@parts), @history.path, @depth() - 1, edit @path)
  @history.leave()
}

// How many elements have been entered and not left.
pub fn Resolver.depth(self) -> Size { @history.depth() }

// Returns each property that a rule gives the current element, in byte order. Outside the document,
// there are none.
pub inline fn Resolver.appearance(edit self) -> List<Winner> {
  claim never panics except [room.exhausted]
  claim terminates
  claim @path == old @path
  claim appearance.is_right(result, @parts, @path)

  @withheld.settle(@parts, edit @history, @path)
  if @history.look() == looks.unknown { @work_out_look() }
  proof appearance.needs_only_enough(@parts, @history.path, @path)
  prove appearance.win(@looks.added[@history.look()], @parts, @path)
  @looks.winners(@history.look())
}

inline fn Resolver.enter_plain_path(edit self, path: [Element]) {
  proved require every element in path { marks.of(element, @parts.names).is_empty() }
  claim never panics
  claim terminates
  claim @path == marks.names_along(path, @parts.names)

  @withheld.leave_to(proof_only(@parts), @history.path, 0, edit @path)
  @history.enter_known_path(path, none, look => @looks.prefetch(look))
  proof @withheld.needs_no_doubts(@parts, [], [], @history.path)
  @path = @history.path
  for depth in @depth()..path.size {
    invariant @path == marks.names_along(path[..depth], @parts.names)

    @enter_new(path[depth], none)
  }
}

inline fn Resolver.enter_marked_path(edit self, path: [Element]) {
  claim never panics
  claim terminates
  claim @path == marks.names_along(path, @parts.names)

  @marks.read(@parts, @withheld.is_put_back, path)
  @withheld.leave_to(proof_only(@parts), @history.path, 0, edit @path)
  @history.enter_known_path(path, @marks, look => @looks.prefetch(look))
  for depth in 0..@history.depth() {
    invariant @path == marks.names_along(path[..depth], @parts.names)

    @withheld.enter(@parts, @history, depth, proof_only(path[depth]), @marks.at(depth), edit @path)
  }

  for depth in @depth()..path.size {
    invariant @path == marks.names_along(path[..depth], @parts.names)

    @enter_new(path[depth], depth)
  }
}

fn Resolver.enter_marked(edit self, element: Element) {
  claim never panics
  claim terminates
  claim @path == old @path + [marks.names_of(element, @parts.names)]

  @marks.read(@parts, @withheld.is_put_back, [element])
  (depth, its_marks) = (@depth(), @marks.at(0))
  if @history.enter_known(Spelling.of(element, its_marks.kept)) {
    @withheld.enter(@parts, @history, depth, proof_only(element), its_marks, edit @path)
  } else {
    @enter_new(element, 0)
  }
}

// Enters an element that has no record. It takes the element's index in `marks`, unless it has no
// id, states or attributes.
fn Resolver.enter_new(edit self, element: Element, index: Int?) {
  proved require if index is some(at) {
    @marks.has_read(@parts, element, at)
  } else {
    marks.of(element, @parts.names).is_empty()
  }

  claim never panics
  claim terminates
  claim @path == old @path + [marks.names_of(element, @parts.names)]

  @make_room()
  depth = @depth()
  its_marks = if index is some(at) { @marks.at(at) } else { Divided {} }
  @new_names.clear()
  @new_names.extend(its_marks.kept)
  @parts.names.list(element.kind, element.classes, edit @new_names)
  @history.enter_new(Spelling.of(element, its_marks.kept), @new_names)
  @withheld.enter(@parts, @history, depth, proof_only(element), its_marks, edit @path)
}

fn Resolver.work_out_look(edit self) {
  claim never panics except [room.exhausted]
  claim terminates
  claim @history.path == old @history.path and @history.look() != looks.unknown

  @make_room()
  @update_lineage()
  @search.run(@parts.tree, @lineage, @lineage_path)
  @test_conditions()
  look = @matches.find(@matched) else @add_look()
  prove @is_look_of(@matched, look)
  proof appearance.follows_from_nodes(
    @looks.added[look],
    @parts,
    @history.path,
    @search.found,
    @matched,
  )
  @history.set_look(look)
}

inline fn Resolver.test_conditions(edit self) {
  proved require every node in @search.found {
    node < @parts.tree.node_count() and @lineage.size() > 0
  }

  claim never panics
  claim terminates
  claim every node: u32 {
    @matched.has(node) == (@search.found.has(node) and @parts.allows(node, @lineage_path))
  }

  @matched.clear()
  conditions = @parts.conditions else {
    @matched.extend(@search.found)
    return
  }

  for node in @search.found {
    if conditions.are_met(node, @lineage, @lineage_path, edit @spare_set) { @matched.push(node) }
  }
}

// Works out the look of the nodes that have matched.
fn Resolver.add_look(edit self) -> u32 {
  proved require every node in @matched { node < @parts.tree.node_count() }
  claim never panics except [room.exhausted]
  claim terminates
  claim @is_look_of(@matched, result)

  @cascade.add_nodes(@parts, @matched)
  @cascade.take_winners(edit @winning_bids)
  look = @looks.add(@winning_bids)
  @matches.add(@matched, look)
  look
}

// A record stands for a whole path, so the deepest one that's still open can stay, with all above.
fn Resolver.update_lineage(edit self) {
  claim @lineage_path == @history.path
  claim never panics except [room.exhausted]
  claim terminates

  while @lineage_records.last() is some(record) {
    depth = @lineage_records.size - 1
    if depth < @depth() and record == @history.record_at(depth) { break }
    @leave_lineage()
  }

  for depth in @lineage_records.size..@depth() {
    invariant @lineage_path == @history.path[..depth]

    @enter_lineage(@history.record_at(depth))
  }
}

inline fn Resolver.enter_lineage(edit self, record: Int) {
  proved require @history.records.known.get(record) is some(known)
    and known.path.size == @lineage_path.size + 1
    and @lineage_path.is_prefix_of(known.path)
  claim @history.stands_for(record, @lineage_path)

  @history.records.list_names(record, edit @new_names)
  @lineage.enter(@new_names)
  @lineage_records.push(record)
  @lineage_path = proof_only(@lineage_path + [@new_names])
}

inline fn Resolver.leave_lineage(edit self) {
  require @lineage_records.size > 0
  claim @lineage_records.size == old @lineage_records.size - 1

  @lineage.leave()
  @lineage_records.pop()
  @lineage_path = proof_only(@lineage_path[..@lineage_records.size])
}

// Forgetting has to copy the open elements, so it waits until there's at least as much to drop.
fn Resolver.make_room(edit self) {
  claim never panics
  claim terminates
  claim @history.path == old @history.path

  if @bytes_used() - @kept_bytes <= max(@cache_bytes, @kept_bytes) { return }

  while @lineage_records.size > 0 { @leave_lineage() }
  @history.forget_closed()
  @matches = Matches.new()
  @looks.forget_all()
  @kept_bytes = @bytes_used()
}

fn Resolver.bytes_used(self) -> Int {
  @history.bytes_used() + @matches.bytes_used() + @looks.bytes_used()
}

spec fn Resolver.is_look_of(self, nodes: [u32], look: u32) -> Bool {
  @looks.added.get(look) is some(bids) and appearance.win_among(bids, @parts, nodes)
}
