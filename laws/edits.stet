// Laws about what each edit does to the entries.

part of proved

// A refused insert changes nothing at all. The proof leaves out how a hash table is laid out, and
// no other proof may rest on one that does, so `insert` can't claim this itself.
pub fn try_insert(edit array: Array, key: Int, category: Int, value: Int) fails KeyError {
  claim if fails { identical(array, old array) }

  proof maps_go_by_entries()
  array.insert(key, category, value)
}

// A write through `edit_value` changes only that key's value, and records only its index.
pub fn overwrite(edit array: Array, key: Int, new_value: Int) {
  claim if (old array).has(key) { array.get(key) == new_value }
  claim array.keeps_other_entries(old array, key)
  claim keeps_every_key(array, old array)
  claim array.records_changes(old array)
  claim if (old array).index_of(key) is some(index) {
    array.records_just(old array, index, index + 1)
  } else {
    identical(array, old array)
  }

  claim never panics

  if edit array.edit_value(key) is some(value) { value = new_value }
}

// Writes through `edit_section` change only that section's values, and record only its range.
pub fn overwrite_section(edit array: Array, category: Int, new_values: [Int]) {
  claim if (old array).section(category).size == new_values.size {
    array.section(category) == new_values
  } else {
    array.values() == (old array).values()
  }

  claim every other: Int {
    other == category or array.section(other) == (old array).section(other)
  }

  claim every key: Int {
    (old array).category_of(key) == category or array.get(key) == (old array).get(key)
  }

  claim keeps_every_key(array, old array)
  claim array.records_changes(old array)
  claim array.records_just(
    old array,
    (old array).range_of(category).start,
    (old array).range_of(category).end,
  )
  claim never panics

  edit values = array.edit_section(category)
  if values.size == new_values.size { values.copy_from(new_values) }
}

// Sorting never changes any key's value or category, whatever it's sorted by.
pub fn sort(edit array: Array, category: Int, depths: Map<Int, Int>) {
  claim every key: Int {
    array.get(key) == (old array).get(key)
      and array.category_of(key) == (old array).category_of(key)
  }

  // The section is in order, and of two entries that tie, the first is the one that was first.
  claim every a: Int, b: Int {
    if array.category_of(a) == category
        and array.category_of(b) == category
        and array.get(a) is some(a_value)
        and array.get(b) is some(b_value)
        and array.index_of(a) is some(a_index)
        and array.index_of(b) is some(b_index)
        and (old array).index_of(a) is some(a_was)
        and (old array).index_of(b) is some(b_was) {
      (a_index < b_index)
        == (depth(depths, a_value) < depth(depths, b_value)
          or (depth(depths, a_value) == depth(depths, b_value) and a_was < b_was))
    }
  }

  claim never panics

  array.sort_section(category, value => depth(depths, value))
}

// A rename changes no key's value, and only the old category's keys get another category.
pub fn rename(edit array: Array, old_category: Int, new_category: Int) {
  claim every key: Int {
    array.get(key) == (old array).get(key)
      and if (old array).category_of(key) == old_category {
        array.category_of(key) == new_category
      } else {
        array.category_of(key) == (old array).category_of(key)
      }
  }

  claim old_category == new_category or not array.categories().has(old_category)

  // The renamed entries needn't be sorted again.
  claim every a: Int, b: Int {
    if (old array).category_of(a) == old_category
        and (old array).category_of(b) == old_category
        and array.index_of(a) is some(a_index)
        and array.index_of(b) is some(b_index)
        and (old array).index_of(a) is some(a_was)
        and (old array).index_of(b) is some(b_was) {
      (a_index < b_index) == (a_was < b_was)
    }
  }

  array.rename_category(old_category, new_category)
}

// A rename that passes no section adds nothing to any round's report, and takes nothing out.
pub fn rename_in_place(
  edit array: Array,
  old_category: Int,
  new_category: Int,
  round: Follower?,
  costs: Costs,
) {
  spec passes_none = every other in (old array).categories() {
    other <= min(old_category, new_category) or other >= max(old_category, new_category)
  }

  claim if passes_none { array.values() == (old array).values() }
  claim if passes_none and (old array).rounds.has(round) {
    array.has_same_report(old array, round, costs)
  }

  array.rename_category(old_category, new_category)
  prove if passes_none {
    every index in 0..array.size() { (old array).index_of(array.key_at(index)) == index }
  }

  proof if passes_none and array.rounds.has(round) { array.reports_agree(old array, round, costs) }
}

// Restoring any array brings back its entries, but not its rounds. Every index counts as changed in
// each of the present ones, and no follower comes, goes or comes back.
pub fn restore(edit array: Array, saved: Array) {
  claim array.values() == saved.values() and keeps_every_key(array, saved)
  claim every key: Int { array.get(key) == saved.get(key) }
  claim array.keeps_rounds(old array)
  claim every round: Follower? {
    array.is_all_changed_in(round) == (old array).rounds.has(round)
  }

  array.restore(saved)
}

// The rest of this file only serves the laws.

pub type Edit =
  | insert(Int, Int, Int)
  | remove(Int)
  | recategorize(Int, Int)
  | rename(Int, Int)
  | overwrite(Int, Int)
  | overwrite_section(Int, List<Int>)
  | sort(Int, Map<Int, Int>)
  | restore(Array)
  | give_back(Changes)

// Makes any one edit, for the laws about buffers and mirrors.
fn apply(edit array: Array, one_edit: Edit) {
  claim array.records_changes(old array) and array.keeps_rounds(old array)
  claim terminates

  match one_edit {
    :insert(key, category, value) => array.insert(key, category, value) catch _ { return }
    :remove(key) => _ = array.remove(key)
    :recategorize(key, category) => array.recategorize(key, category) catch _ { return }
    :rename(old_category, new_category) => array.rename_category(old_category, new_category)
    :overwrite(key, value) => overwrite(edit array, key, value)
    :overwrite_section(category, values) => overwrite_section(edit array, category, values)
    :sort(category, depths) => sort(edit array, category, depths)
    :restore(saved) => restore(edit array, saved)
    :give_back(report) => array.give_back(report) catch _ { return }
  }
}

// The depths stand for any way of ordering Ints.
fn depth(depths: Map<Int, Int>, value: Int) -> Int { depths.get(value) else 0 }

// No key has come or gone, and each has the index and the category that it had.
spec fn keeps_every_key(array: Array, before: Array) -> Bool {
  array.size() == before.size() and every key: Int {
    array.index_of(key) == before.index_of(key)
      and array.category_of(key) == before.category_of(key)
  }
}
