// Runs the largest herd that's allowed through the built server, which takes about a minute. Start
// it in an empty folder, with the server's path in PROGRAM and a free port in PORT.
import /test/support/real_server

fn main() {
  real_server.expect_list(10_000, [
    "sort 3",
    "sort 5",
    "sort 7",
    "watch 11",
    "already mated: 9",
    "unchecked, too few hours from her collar: 15",
    "end",
  ])
}
