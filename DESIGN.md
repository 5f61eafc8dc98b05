# How the package works
This page is for someone who changes the package. README.md says what it does, and what's proved and tested. NOTES.md has the rules that a change has to keep.

## The words, and how they fit together
Take the rule `tr#r7.open > td`, and a cell in a row whose id is `r7`.

**Compiling turns text into numbers, and selectors into one tree.**
- A **word** is a piece of text that some selector mentions, such as `tr` or `open`. A sheet numbers its words.
- A **name** is the number that stands for a word in one role. Each word has one name as a kind and another as a class. From here on, only names are compared. Every element has the **universal** name, which `*` asks for.
- A **mark** is the name of an id, a state, an attribute, a value, or the **start** that a `^=` asks for. The mark of a start is a **prefix**. What no selector mentions has no name, so it leaves no mark.
- A **route** is a selector as a list of **branches**, from the element being styled outward. Each asks for one name, on the same element, its parent or an ancestor. This rule's route asks for `td`, and then asks the parent for `tr`, `#r7` and `.open`, in an order that the compiler chooses. Routes that begin alike share the **nodes** of the tree.
- A **run** is the branches of a route that are about one element. This route has two.
- A route leaves out what a `:not` asks. It ends in **forks**, which keep selectors with different `:not`s apart, and its node has the whole selector as a list of **steps**. Those are the sheet's **conditions**.

**Resolving remembers each element, so the tree is seldom searched.**
- An element's **spelling** is its kind, its classes and its marks. Elements with the same spelling and the same parent share a **record**, which holds their **look**: the winners, packed. The **history** has all the records, and knows which elements are **open**, or entered and not left.
- A record that has no look yet needs a **search**. That reads the **lineage**, which has the depths at which each name is found on the path. A branch's **reach** is the depths that it can lead to.

**Marks that seldom matter are kept out of the records.** Otherwise each row with an id that a rule mentions would need its own record, and so would its cells.
- A **use** of a mark is a run that asks for it, and the use's **subject** is the first run of the same route. Here the use of `#r7` is `tr#r7.open`, and its subject is `td`. A sheet **lists** the uses of each mark that has only a few.
- A listed mark is **left out** of its element's record. If the element fits none of its uses, as when the row isn't open, the mark is **idle** and is dropped.
- Otherwise the resolver holds a **doubt** for each use that fits. When the element being styled fits a doubt's subject, the marks in doubt are **put back** into the records, and are never left out again. That makes new records, which is why a second walk can be slower than a third.
- A **gate** saves even finding some marks. It's for an attribute whose starts begin with one another. Its **guards** are the kinds or classes that those starts' uses ask for, and each has an **allowance**: how many bytes of the value are worth searching, on an element that has that guard. The starts beyond that are **cut off**, and would have been idle.

## Why it's quick
The search carries a bit set of the depths at which a selector fits so far, so it never backtracks or visits a node twice. Where a node has many children, it looks up the few names in reach instead of reading them all. An element is asked first for what's likeliest to rule it out: its kind, then the class that the rules mention least, and then the one that they mention most.

A selector with a `:not` is found by the rest of what it asks, and is only then tested in full. So a `:not` costs nothing in a rule that wouldn't have matched without it.

The starts have a tree of their own. A value takes a step in it only for starts that begin as it does, and each step rules out at least half of those.

When a document is styled again, only the elements at or below a change are searched for. There's nothing to invalidate, since an element whose spelling or ancestors have changed is simply another element.

## Where things are
| Job | Files in src/ |
|-|-|
| Compiling | selector parses, routes and route_keys make routes, and property_lists packs what the rules set. uses_writer finds the uses. |
| The parts of a sheet | sheet describes the whole format, and loads it. Its parts are names, prefixes, tree, conditions, uses, gates and styles, which are made of column, strings and hash_index. |
| Entering an element | resolver has the public calls. marks reads an element's marks, and divides them into the kept and the left out. history finds or adds its record, whose bytes are in records. withheld keeps the doubts, and putting_back acts on them. |
| Working out a look | search, visits and lineage find the nodes that match. cascade picks the winners, and matches, looks and texts remember them. |
| What the claims mean | matching and conditions define a match, marks defines an element's marks, relevance says which of those can't matter, and appearance defines the winners. |

A module with more than a few lemmas keeps them in src/proofs/. A sheet's parts are checked by each one's `is_sound`, which stays apart from the compiler. The uses and the gates are checked in full, so that no bytes can make a resolver overlook a mark that matters.

## Formats
A sheet has only the optional parts that it needs. Its version is 1, plus 1 if it has conditions, 2 if it has prefixes, and 4 if it lists any uses. tests/saved has sheets of every version, as earlier compilers wrote them. Never write those again.

## Tests and benchmarks
tests/ has the tests of the public calls, the plain model that they're compared with, and the helpers that tests share. test/ has the scripts, which time the built package, run it at full size and release programs that use it.

README.md's figures come from bench/marks.stet, bench/main.stet and bench/limits.stet. To run one, use `stet build bench/marks.stet -o tmp/bench && tmp/bench`. bench/load.stet prints only totals to standard output, so `stet profile` can compare two builds of it.
