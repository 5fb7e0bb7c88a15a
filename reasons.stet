// The reasons that an update gives. Each has a `name` to store, and prints as its `explanation`.

// Every entry but a vacancy counts toward the turnover limit. The last is only given with caps.
pub table EntryReason | explanation: Str {
  vacancy             | "a place was empty"
  reached_entry_rank  | "it has reached the entry rank"
  best_outsider       | "it was next in line when a member fell past the exit rank"
  rebalanced          | "it took a place from a category that was over its cap"
}

// All but the first two count toward the turnover limit. The last is only given with caps.
pub table ExitReason | explanation: Str {
  ineligible         | "it isn't eligible"
  group_shrank       | "the group had more members than places"
  past_exit_rank     | "it has fallen past the exit rank"
  displaced          | "a better outsider has reached the entry rank"
  category_over_cap  | "its category was over its cap"
}

// An entry or an exit is only put down to the turnover limit if a higher limit would have let it
// happen. The last two reasons are only given with caps.
pub table DeferralReason | explanation: Str {
  entry_over_limit       | "it's due to enter, but the turnover limit is used up"
  entry_behind_stay      | "it's due to enter, but its place is held by a member's minimum stay"
  exit_over_limit        | "it's due to leave, but the turnover limit is used up"
  exit_within_stay       | "it's due to leave, but hasn't served its minimum stay"
  entry_category_full    | "it's due to enter, but its category's cap leaves no place for it"
  exit_no_replacement    | "it's due to leave, but no outsider may replace it"
}

pub EntryReason is Shown {
  fn text(self) -> Text { @explanation }
}

pub ExitReason is Shown {
  fn text(self) -> Text { @explanation }
}

pub DeferralReason is Shown {
  fn text(self) -> Text { @explanation }
}
