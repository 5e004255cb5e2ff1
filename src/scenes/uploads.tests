// What a collar is told about its hours, and that those which were saved are kept.
import tasks
import server/scenarios { power_loss, set_disk_fault, start, wait }
import /src/main { with_server }
import ./farm { send, send_datagram, Sent, upload, upload_bytes }

with scenarios

test "each uploaded hour gets its own answer" {
  with_server(() => {
    expect upload(7, [Sent { hours_ago: 1 }]) == [0]
    expect upload(7, [
      Sent { hours_ago: 1 },
      Sent { hours_ago: 1, steps: 301 },
      Sent { hours_ago: 2, grazing: 200, chewing: 100 },
      Sent { hours_ago: 2, grazing: 31, chewing: 30 },
      Sent { hours_ago: 2, grazing: 30, chewing: 30 },
      Sent { hours_ago: 0 },
      Sent { hours_ago: 365 * 24 + 1 },
      Sent { hours_ago: 365 * 24 },
    ]) == [0, 1, 2, 2, 0, 3, 4, 0]
  })
}

test "a datagram that's forged, damaged, empty or too long gets no answer, and saves nothing" {
  with_server(() => {
    hour = Sent { hours_ago: 1 }
    var damaged = upload_bytes(7, [hour])
    damaged[10] ^= 1
    for bytes in [
      upload_bytes(7, [hour], key: "another-farm's-collar-key"),
      damaged,
      copy damaged[..20],
      upload_bytes(7, []),
      upload_bytes(7, List.filled(145, hour)),
    ] {
      expect send_datagram("stranger", bytes).is_empty()
    }

    expect upload(7, List.filled(144, Sent { ..hour, steps: 5 })) == List.filled(144, u8(0))
  })
}

test "a receipt that's sent back to the server isn't answered" {
  with_server(() => {
    receipt = send_datagram("receiver", upload_bytes(7, List.filled(4, Sent { hours_ago: 1 })))
    expect send_datagram("receiver", receipt).is_empty()
  })
}

// ## Races and failures

test "when receivers pass on different readings for an hour at once, just one is saved" {
  with_server(() => {
    answers = simulate(
      only: [],
      () => tasks.map_index(
        3,
        i => upload(7, [Sent { hours_ago: 1, steps: u16(i) }], "receiver-{i}"),
      ),
    )
    expect answers.sorted() == [[0], [1], [1]]
  })
}

test "whatever fails, an hour that a receipt calls saved is kept" {
  with_server(() => {
    first = simulate(() => upload(7, [Sent { hours_ago: 1 }]))

    // If that got no receipt, the collar tries again, and then the power fails.
    if first != [0] { expect upload(7, [Sent { hours_ago: 1 }], "gate") == [0] }
    power_loss()
    start([])
    expect upload(7, [Sent { hours_ago: 1, steps: 5 }], "shed") == [1]
  })
}

test "an hour that several receivers pass on at once is kept, whichever of them got a receipt" {
  with_server(() => {
    answers =
      simulate(() => tasks.map_index(3, i => upload(7, [Sent { hours_ago: 1 }], "receiver-{i}")))
    if not answers.has([0]) { expect upload(7, [Sent { hours_ago: 1 }], "gate") == [0] }
    power_loss()
    start([])
    expect upload(7, [Sent { hours_ago: 1, steps: 5 }], "shed") == [1]
  })
}

test "on a full disk there are lists but no receipts, and receipts start again once there's room" {
  with_server(() => {
    set_disk_fault(:full)
    for _ in 0..2 { expect upload(7, [Sent { hours_ago: 1 }]) == [] }
    expect send("farmer", "list").starts_with("list at")
    set_disk_fault(:ok)
    wait(1m)
    expect upload(7, [Sent { hours_ago: 1 }]) == [0]
  })
}
