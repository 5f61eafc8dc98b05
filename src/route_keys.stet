// While a sheet is compiled, each branch or fork of a route is a 32-bit key, and so is its end:
//
//            top 2 bits                  the other 30
//   end      0                           0
//   fork     0                           1 more than its name
//   branch   1 more than its relation    its name
//
// So keys sort as a node's children do: any forks first, and then branches by relation and name.

import ./column_writer { TooLarge }
import ./names
import ./selector { Relation }
import ./tree { Branch }

pub const end: u32 = 0

const name_bits = 30
const name_mask: u32 = (1 << name_bits) - 1

pub inline fn of_branch(branch: Branch) -> u32 fails TooLarge {
  top_bits_of(branch.relation) | low_bits_of(branch.name)
}

pub inline fn of_fork(name: Int) -> u32 fails TooLarge { low_bits_of(name + 1) }

pub inline fn is_branch(key: u32) -> Bool { key > name_mask }

inline fn is_fork(key: u32) -> Bool { (key != end) & (key <= name_mask) }

// Whether it's a branch that asks about the same element as the one before.
pub inline fn is_about_same(key: u32) -> Bool { key & ~name_mask == top_bits_of(:same) }

// These three are for the key of a branch.
pub inline fn name_of(key: u32) -> u32 { key & name_mask }

pub inline fn relation_of(key: u32) -> Relation { Relation.all[(key >> name_bits) - 1] }

pub inline fn with_relation(key: u32, relation: Relation) -> u32 {
  top_bits_of(relation) | name_of(key)
}

// An end goes through the same steps as the others, since which comes next can't be predicted.
pub inline fn renamed(key: u32, rename: fn(Int) -> Int) -> u32 fails TooLarge {
  bias = Int(is_fork(key))
  low_bits = low_bits_of(rename(Int(key & name_mask) - bias) + bias)
  ((key & ~name_mask) | low_bits) * u32(key != end)
}

// Returns the branch that the tree has for a key. A fork's is one that always fits.
pub inline fn branch_of(key: u32) -> Branch {
  if not is_branch(key) { return Branch { relation: :same, name: names.universal } }
  Branch { relation: relation_of(key), name: name_of(key) }
}

inline fn top_bits_of(relation: Relation) -> u32 { u32(Int(relation) + 1) << name_bits }

inline fn low_bits_of(number: Int) -> u32 fails TooLarge {
  if number > name_mask { fail TooLarge {} }
  u32(number)
}
