// Runs the largest herd that's allowed through the built server, which takes about a minute. Start
// it in an empty folder, with the server's path in PROGRAM and a free port in PORT.
import /test/support/real_server

// Cows 2763, 525 and 7543 are healthy, and just had a very unlucky day.
fn main() {
  real_server.expect_list(10_000, [
    "sort 3",
    "sort 7543",
    "sort 525",
    "sort 2763",
    "sort 7",
    "watch 11",
    "unchecked, too few hours from her collar: 15",
    "end",
  ])
}
