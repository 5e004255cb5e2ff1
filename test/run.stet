// Runs a farm of a usual size through the built server.
import ./support/real_server

fn main() {
  real_server.expect_list(400, [
    "sort 3",
    "sort 5",
    "sort 7",
    "watch 11",
    "already mated: 9",
    "unchecked, too few hours from her collar: 15",
    "end",
  ])
}
