// Turns the rules' selectors into routes through the tree, and numbers their names on the way.

import ./column { TooLarge }
import ./names { Numbering }
import ./selector { Relation }
import ./styles { Entry, Rule }
import ./tree { Branch, Routes }
import ./vocabulary { Vocabulary }

pub data BadSelector { rule: Int, offset: Int }

// There's an entry for each route.
pub data Selectors { numbering: Numbering, routes: Routes, entries: List<Entry> }

pub fn of(rules: [Rule]) -> Selectors fails BadSelector | TooLarge {
  var selectors = Selectors { numbering: Numbering.new(), routes: Routes.new(), entries: [] }
  selectors.add(parse(rules, 0))
  selectors
}

// A term whose word has been replaced by a number.
data Term { word: u32, is_class: Bool, relation: Relation }

// Selectors as they were written. Each has an entry, and the index where its terms end.
data Parsed { words: Vocabulary, terms: List<Term>, ends: List<Int>, entries: List<Entry> }

fn parse(rules: [Rule], first_index: Int) -> Parsed fails BadSelector | TooLarge {
  var words = Vocabulary.new(), terms = List<Term>(), ends = List<Int>(), entries = List<Entry>()
  for i, rule in rules {
    if rules.get(i + 4) is some(later) {
      later.selector.bytes.prefetch(0)
      later.selector.bytes.prefetch(later.selector.size - 1)
    }

    selector.parse(rule.selector, (term, ending) => {
      word = words.number_of(term.word)
      terms.push(Term { word, is_class: term.is_class, relation: term.relation })
      if ending is some(specificity) {
        ends.push(terms.size)
        entries.push(Entry { specificity, rule: first_index + i })
      }
    }) catch selector.SyntaxError(e) {
      fail BadSelector { rule: first_index + i, offset: e.offset }
    }
  }

  Parsed { words, terms, ends, entries }
}

fn Selectors.add(edit self, parsed: Parsed) fails TooLarge {
  var numbers = List<u32?>.filled(parsed.words.count(), none), wanted = List<Int>(), start = 0
  for end in parsed.ends {
    var terms = parsed.terms[start..end]
    while terms.last() is some(last) {
      count = trailing_classes(terms)
      if count <= 1 {
        name = @name_of(last, parsed.words, edit numbers)
        @routes.add_branch(Branch { relation: last.relation, name })
      } else {
        // Sorting lets ".a.b" and ".b.a" share a node.
        wanted.clear()
        for term in terms.last_items(count) {
          wanted.push(@name_of(term, parsed.words, edit numbers))
        }

        wanted.sort()
        wanted.dedup()
        for i, name in wanted {
          @routes.add_branch(Branch { relation: if i == 0 { last.relation } else { :same }, name })
        }
      }

      terms = terms[..terms.size - max(count, 1)]
    }

    @routes.end_route()
    start = end
  }

  @entries.extend(parsed.entries)
}

// How many of the last terms are classes of one element.
inline fn trailing_classes(terms: [Term]) -> Size {
  for i, term in reverse terms {
    is_of_last_element = i == terms.size - 1 or term.relation == :same
    if not (term.is_class & is_of_last_element) { return terms.size - 1 - i }
  }

  terms.size
}

// `numbers` has the sheet's number for each of the words that has been given one.
inline fn Selectors.name_of(edit self, term: Term, words: Vocabulary, edit numbers: [u32?]) -> Int
    fails TooLarge {
  number = numbers[term.word] else @numbering.number_of(words.at(term.word))
  numbers[term.word] = number
  names.name_of(if term.is_class { :class } else { :kind }, number)
}
