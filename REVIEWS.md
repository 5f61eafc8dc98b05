# Reviews

## 2027-01-09, at aa688f3
I found no wrong answer, lost data or undocumented panic. I found two bugs of speed.

### What I tried
All of it went through a built caller in another project, which added the package with `stet add`. Answers were compared with a parser and a matcher that I wrote in Python from README.md.
- 4,000 random sheets of up to 1,500 rules, with about 118,000 appearances. They had every kind of selector, starts that nest or hold NUL, spaces and brackets, elements whose text resembles the package's own words (`*`, `#`, `^k a`), repeated attributes, ties, paths up to 129 deep, and caches from 0 bytes up. All agreed.
- 400,000 scraps of selector text, and sheets with bad selectors in both batches. Every refusal had the right rule and offset.
- 200 sheets saved by the builds at 1087a43 and a5fc038. They load and answer rightly, and today's compiler writes the same bytes.
- Every cut and every flipped bit of a format 4 sheet, and that sheet twice over. All were refused.
- 200,000 classes or starts in eight patterns, a selector of 1,000,000 steps, 500,000 selectors in one rule, and a walk 50,000 deep. Each took about half a second or less.

### Bugs
Both break rule 5 of NOTES.md, which is from the ticket in 767eb54: "A rule that asks the element itself for something that it lacks must not slow it". No test of speed catches either. The times are for one walk with a new resolver, by `enter`, `appearance` and `leave`, without compiling.

**1. Rules for other elements make a table ten times as slow, if they mention its rows' keys or ids.**
- Input: the rule `tr[data-key] > td`, and 50,000 rules `button[data-key^="{i}/"]`, for i from 0. The document has no button. It has 50,000 `tr`s whose `data-key` is `{i}/x`, each with five `td`s of classes `c0` to `c4`.
- Right: about the time that it takes with the first rule alone, which is 15 ms, since each of the others asks for a kind that no element has. With `{i}-` in place of `{i}/` in the rules, it's under 30 ms.
- Seen: 150 ms. With `button[data-key="{i}/x"]` it's 90 to 130 ms. With rows that have the ids `r{i}` and no class, adding 50,000 rules `#r{i}.selected` to `tr > td` takes it from under 15 ms to 120 ms or more.

**2. Rules that ask for some of an element's classes, and for one thing that it lacks, slow it in step with their number.**
- Input: the rules `p` and `button.u0.u1…u29`, and then one for each choice of four of those 30 classes, such as `button.u0.u1.u2.u3`, which makes 27,405. The document is 5,000 `p`s, each with all 30 classes and a class `z{i}` of its own.
- Right: about the 12 ms that it takes with the first two rules, since a `p` isn't a button.
- Seen: 3 s, or 250 times as long. It's the same with `.missing.u0.u1.u2.u3` and so on. That size is contrived, but 220 rules on three of 12 classes already take it from 5 ms to 31 ms.

### Known gaps, for the owner to decide
- A forged sheet can gain matches, where NOTES.md only says that it can lose them. With its index of words emptied and its checksum mended, a sheet for `:not(.a)` loads, and matches an element of class `a`.
- Each rule that would match but for its `:not` is tested for each new element. Beside 50,000 rules `p:not([k^=a{i}])`, 5,000 distinct `p`s take 6 s.
- Each start that a value begins with is compared on every visit, even if its rule can't match. Beside 4,000 nested starts in rules for `button`, a `p` took 0.4 ms a visit. This is against rule 5 too.
- A `leave` with nothing entered panics, so a caller that follows a document's stray closing tag has to check `depth()` first.

The owner has settled the other gaps, and they're much as NOTES.md says. A path 100,000 deep took 3.6 s and 2.8 GB, 50,000 colliding names took 0.8 s to compile, and 30,000 matching selectors with 30,000 properties took 3 s.

## 2027-01-09, second review, at 20012e1
I found no wrong answer, lost data or panic. I found that a program which resolves elements can't be released, and one more bug of speed. The code hasn't changed since the first review, so its two bugs and four gaps are still open.

### What I tried
I looked where the first review didn't, again through callers in other projects.
- Shipping a caller with `stet release`, which is bug 1.
- 1,500 random sheets and 210,000 appearances, against my own Python model. They had paths up to about 1,100 deep, runs of up to 256 `>`s, sheets on both sides of 1,000 rules and of 65,535 names, and classes on both sides of 65,535 bytes. Resolvers were copied in the middle of a walk, `resolve` was mixed with `enter` and `leave`, and winners were only read at the end, after the cache had been forgotten. All agreed, and a fifth were repeated on one, two and three cores.
- Compiling in a `const`, in a canceled task, in `tasks.isolated`, after a compile that was stopped, and eight at once. The bytes were always the same.
- 150 sheets of up to 80,000 rules, from the first compiler at 794719a. Today's have the same sizes and checksums.
- Seven ways to fill caches of 16, 128 and 256 MB. The worst peaks were 34, 156 and 268 MB, so the first two are within README.md's.
- A sheet of 4.4 GB, which loads and answers rightly, and 4.4 GB of values, which are refused as too large.
- About 50 regular patterns of names, branches and starts, in up to 505,000 rules. Each compiled in under 0.1 s.
- Styling every level of a path 100,000 deep took 0.7 s, and 400,000 visits below an element that's too long to remember took 0.13 s.

### Bugs
**1. A program that uses a `Resolver` can't be released, not even README.md's example.**
- Input: run `stet new app tool`, and there `stet add PATH/TO/THIS/FOLDER ui/styletree`. Replace src/main.stet with README.md's first example, delete the starter's src/rules.stet and tests, and run `stet release`. This was with stet 20270105-b000e3838.
- Right: a release that prints the example's two lines. SPEC.md asks for "a package that other programs import", and a release is how they ship.
- Seen, on every try:
  ```text
  deps/ui.styletree/src/cascade.stet:49: not proved: the proof obligation on proofs/history.stet:226 isn't proved. The search reached its limit at the step at proofs/history.stet:226.
  release: FAILED: the claim at deps/ui.styletree/src/cascade.stet:49 isn't proved.
  ```
- The caller's `stet prove` fails too. It doesn't help to pass `--thorough` or `--fresh`, or to give the caller a copy of proofs/found/. Two other callers that resolve failed in the same way, and so did the example with the package at a5fc038 and 1087a43. At 794719a it's released.
- A caller that only compiles, or only loads, is released. `stet build` works, and `stet prove deps` passes. So do `stet prove` and `stet release` in the package itself, so its own checks don't show this.

**2. Rules that style an element's ancestors slow the element, though it lacks what they ask for.**
- Input: the rule `p`, and 1,200 rules `.a0` to `.a1199`. The document is 200 nested `div`s, each with six of those classes and none with the same, and inside them 100,000 `p`s, each with only a class `z{i}` of its own. One new resolver walks it, and is asked for the appearance of each `p` and no `div`.
- Right: about the 27 ms that it takes with `p` alone, by rule 5 of NOTES.md, since each other rule asks the `p` for a class that it lacks. It does take that with `.a{i} button` in place of `.a{i}`, and 31 ms if the rules go on to `.a49999`.
- Seen: 305 ms, or 11 times as long. It's twice as long at an ordinary 30 deep with 180 rules, and 30 times at 2,000 deep with one class and one rule for each level.
