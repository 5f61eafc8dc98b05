# Notes

## Open questions
None. SPEC.md is a brief, and where it's silent, the package follows CSS.

## Rules that must always hold
1. An element looks exactly as it would if every rule were tested separately.
2. The more specific rule wins a property, and the later rule wins a tie. More ids come first, then more classes, states and attribute tests together, and then more kinds.
3. A rule that asks for a direct parent never matches through a more distant ancestor.
4. Each property comes with the rule that really supplied it.
5. Rules that have nothing to do with an element don't slow it down. That includes a rule that asks it for something that it lacks, wherever that rule's `:not` is written, and even if the rule mentions things that it or its ancestors have. README.md gives the limits.
6. An element's appearance doesn't depend on what was resolved before it.
7. A selector that can't be understood, or a damaged sheet, is refused. Neither crashes my program.
8. An id, state, attribute or attribute value that no rule mentions costs only the time to read it, and so does the rest of a value after a `start` that one does. Elements that differ only in those, and everything inside them, are styled about as quickly as if they were alike, and in no more memory.
9. Sheets that were saved earlier still load, and give the same answers.
10. `[name^=start]` matches exactly when `start` isn't empty and the attribute's value begins with it.
11. A program that uses any of the package's calls can be released, with nothing to do but add the package.

## Other rules
- If a rule sets a property twice, its later value is used.
- Whatever is repeated in a selector counts each time, so `.a.a` beats `.a`, and `:not(X)` counts as X does. Repeating a class or a state on an element changes nothing.
- `^=` is one attribute test, as `=` is, however long its `start` is.
- `[name^=""]` is accepted and matches nothing, so `:not([name^=""])` matches every element.
- If an element has an attribute twice, the first counts. An id is compared whole, and an empty one is none.
- Kinds, classes, ids, states and attributes never stand for one another, so `[id]` and `[class]` look only at attributes.
- A `:not` holds exactly one kind, class, id, state or attribute test. A missing parent or ancestor matches nothing, not even a `:not`.
- A rule that would match but for its `:not` is tested for each new element. Rules with the same selector share that test.
- An element may have a state called `not`, but no selector can ask for it.
- `*` adds nothing to specificity, and `>` adds no more than a space does.
- One bad selector fails the whole compilation. No rule is ever skipped.
- An empty path has no properties, and nor does a resolver that has entered nothing.
- An element may have any text as its kind, classes, id, states and attributes. Those that no rule mentions are ignored.
- The same rules always compile to the same bytes, on any number of cores. Another version of the package may compile them to other bytes.
- An element whose kind or classes take more than 65,535 bytes isn't remembered, so it and everything below it are searched for on each visit.
- A resolver never forgets its open elements. If they took more than `cache_bytes` when it last forgot, it waits until it has added as much again.
- A sheet with 2^31 words or more is refused as damaged. No rules compile to one.
- Rules come from the application, and never from someone hostile. Names that are chosen to collide make compiling quadratic: 50,000 take 2 s instead of 13 ms, and 200,000 take 28 s. One rule with 30,000 selectors that all match and 30,000 properties takes 1.4 s for an element.
- Depth has no limit. A path 100,000 deep, with a different class that the rules mention at each level, takes 2 s and nearly 3 GB, whatever `cache_bytes` is.
- Loading needn't detect a forgery. Bytes that are forged to pass the checksum can silently lose matches.
