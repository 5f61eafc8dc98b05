# Notes

## Open questions
SPEC.md is a brief. Where it's silent, the package follows CSS.

- **What makes a rule more specific?** More classes, and then more kinds, counted over the whole selector. One class beats any number of kinds.
- **Does an element inherit its ancestors' properties?** No. It gets only the properties of the rules that match it. Which properties inherit is the caller's business.
- **How much memory may a resolver spend on speed?** The tuning ticket puts time first, so by default it remembers up to about 128 MB. A caller can choose less.
- **Can the rules come from someone hostile?** It's assumed that they can't. Names that are chosen to collide make compiling quadratic: 50,000 take 2 s instead of 13 ms, and 200,000 take 28 s. Ruling that out needs keyed hashes and a new format. One rule with 30,000 selectors that all match and 30,000 properties takes 1.4 s for an element.
- **Should a document's depth be limited?** It isn't. A path 100,000 deep, with a different class that the rules mention at each level, takes 2 s and nearly 3 GB, whatever `cache_bytes` is. A caller with untrusted documents has to limit `depth()` itself.
- **Should `load` check a sheet's indexes?** It doesn't. The checksum catches accidents, and bytes that are forged to pass it can silently lose matches. Checking would slow loading, and a forger could still change any value.

## Rules that must always hold
1. An element looks exactly as it would if every rule were tested separately.
2. The more specific rule wins a property, and the later rule wins a tie.
3. A rule that asks for a direct parent never matches through a more distant ancestor.
4. Each property comes with the rule that really supplied it.
5. Rules that have nothing to do with an element don't slow it down.
6. An element's appearance doesn't depend on what was resolved before it.
7. A selector that can't be understood, or a damaged sheet, is refused. Neither crashes my program.

## Other rules
- If a rule sets a property twice, its later value is used.
- A class that's repeated in a selector counts each time, so `.a.a` beats `.a`. Repeating one on an element changes nothing.
- `*` adds nothing to specificity, and `>` adds no more than a space does.
- One bad selector fails the whole compilation. No rule is ever skipped.
- An empty path has no properties, and nor does a resolver that has entered nothing.
- An element may have any kind and classes. Those that no rule mentions are ignored.
- The same rules always compile to the same bytes, on any number of cores.
- An element whose kind or classes take more than 65,535 bytes isn't remembered, so it and everything below it are searched for on each visit.
- A resolver never forgets its open elements. If they took more than `cache_bytes` when it last forgot, it waits until it has added as much again.
- A sheet with 2^31 words or more is refused as damaged. No rules compile to one.
