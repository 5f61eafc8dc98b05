# Notes

## Open questions
None. Where SPEC.md is silent, the package follows CSS.

## Rules that must always hold
1. An element looks exactly as it would if every rule were tested separately, whatever was resolved before it. Each property comes with the rule that really supplied it.
2. The more specific rule wins a property, and the later rule wins a tie. More ids come first, then more classes, states and attribute tests together, and then more kinds.
3. A rule that asks for a direct parent never matches through a more distant ancestor.
4. `[name^=start]` matches exactly when `start` isn't empty and the attribute's value begins with it.
5. What has nothing to do with an element's appearance doesn't slow it down, within the limits that README.md gives.
   - That includes a rule that asks it for something that it lacks, wherever that rule's `:not` is written, and even if the rule mentions things that it or its ancestors have.
   - An id, state, attribute or attribute value that no rule mentions costs only the time to read it, and so does the rest of a value after a `start` that one does. Elements that differ only in those, and everything inside them, are styled about as quickly as if they were alike, and in no more memory.
6. A selector that can't be understood, or a damaged sheet, is refused. Neither crashes the program.
7. A sheet that any earlier version of the package saved loads, and gives the same answers.
8. A program that uses any of the package's calls can be released, with nothing to do but add the package.

## Other rules
- If a rule sets a property twice, its later value is used.
- Whatever is repeated in a selector counts each time, so `.a.a` beats `.a`. Repeating a class or a state on an element changes nothing.
- `*` adds nothing to specificity, and `>` adds no more than a space does.
- Kinds, classes, ids, states and attributes never stand for one another, so `[id]` and `[class]` look only at attributes.
- A missing parent or ancestor matches nothing, not even a `:not`.
- `:not([name^=""])` matches every element.
- A rule that would match but for its `:not` is tested for each new element. Rules with the same selector share that test.
- An element may have a state called `not`, but no selector can ask for it.
- An empty path has no properties, and nor does a resolver that has entered nothing.
- The same rules always compile to the same bytes, on any number of cores. Another version of the package may compile them to other bytes.
- An element whose kind or classes take more than 65,535 bytes isn't remembered, so it and everything below it are searched for on each visit.
- If a resolver's open elements took more than `cache_bytes` when it last forgot the others, it waits until it has added as much again.
- A sheet with 2^31 words or more is refused as damaged. No rules compile to one.
- Loading needn't detect a forgery. Bytes that are forged to pass the checksum can silently lose matches, or gain them.
