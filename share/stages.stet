// Where a correction stands.
pub table Stage | label: Str {
  waiting       | "Waiting"
  returned      | "Returned"
  accepted      | "Accepted"
  withdrawn     | "Withdrawn"
}
