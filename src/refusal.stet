// Why one of the farmer's commands was refused. A refused command changes nothing.
pub table Refusal | message: Str {
  not_a_command   | "that isn't a command"
  bad_name        | "a tag or a group is 1 to 32 letters, digits or dashes"
  bad_time        | "write a time as 2027-03-01T05:30, and not in the hour when the clocks change"
  future_time     | "that time hasn't come yet"
  bad_collar      | "a collar is a number from 0 to 4294967295"
  bad_kind        | "a record is heat, mated, in-calf or not-in-calf"
  unknown_cow     | "there's no such cow, so place her in a group first"
  unknown_collar  | "no cow has worn that collar"
  unknown_record  | "there's no such record"
  would_undo      | "that would undo a later place or fit, so end the line with replace if you mean it"
  fitted_earlier  | "she has had that collar since earlier, so first fit both cows as they were, at the mistaken time"
  herd_full       | "there's no room for another cow"
}
