// What the other modules share about lists.

// The most items that a list in running code can hold. A list in a proof has no limit, so a term
// has to test for this before it passes one to code.
pub const max_list_size = 1 << 48

// Every lookup that takes a claim to show that it can't fail goes through this. A plain index would
// stop `stet add` for any package that uses this one (see test/plain_guards.sh).
// update_with_caps claims that it never panics, so it's still proved that every lookup succeeds.
pub inline fn element<T>(list: [T], index: Size) -> edit T {
  list.get(index) else panic("the list has an element for each rank, or for each category")
}
