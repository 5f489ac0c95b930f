// Which batch NEXT gives, to whom and when, and how a batch is canceled.
import tasks
import server/scenarios { checkpoint, close, send_sigterm, set_disk_fault, wait, write_bytes }
import ../main {
  clients, connect, crash_and_restart, finish, finish_first, hear, next, number_in, open_study,
  receive, send, sums_a, sums_b, three_batch_estimate, token_of, with_server,
}

with scenarios

// ## Issuing batches

// These are SplitMix64's published first outputs for the seed 1234567.
test "batches are issued in order, each with its own seed, and one to a connection" {
  with_server(() => {
    expect send("bo", "NEXT motor") == "ERR missing"
    expect send("ann", "OPEN motor seed=1234567 scenarios=2 precision=10% min=2") == "OK"
    expect send("bo", "NEXT motor") == "OK batch number=1 seed=6457827717110365317 scenarios=2"
    expect send("cy", "NEXT motor") == "OK batch number=2 seed=3203168211198807973 scenarios=2"
    expect send("bo", "NEXT motor") == "ERR busy"
    expect finish("bo", 1) == "OK recorded"
    expect send("bo", "NEXT motor") == "OK batch number=3 seed=9817491932198370423 scenarios=2"
  })
}

test "workers that ask at once get different batches" {
  with_server(() => {
    open_study("motor", "precision=10% min=2")
    numbers = simulate(only: [], () => tasks.map(clients, client => next(client)))
    expect numbers.filter_map(number => number).sorted() == [1, 2, 3, 4]
  })
}

test "workers wait in line until the run moves on, or the study ends" {
  with_server(() => {
    open_study("motor", "precision=10% min=2 ahead=1 max=2 patience=600")
    expect next("bo") == 1
    expect send("cy", "NEXT motor") == "" and send("di", "NEXT motor") == ""

    expect finish("bo", 1) == "OK recorded"
    expect number_in(receive("cy")) == 2
    wait(30s)
    expect receive("di") == "OK none"

    expect send("di", "NEXT motor") == ""
    expect finish("cy", 2) == "OK recorded"
    expect receive("di") == "OK ended"
    expect send("bo", "NEXT motor") == "OK ended"
  })
}

test "a waiting worker gets the next batch when a client that holds none moves the run on" {
  with_server(() => {
    open_study("motor", "precision=10% min=2 ahead=1 max=2 patience=600")
    expect next("bo") == 1
    expect send("cy", "NEXT motor") == "" and send("di", "NEXT motor") == ""
    expect finish("ann", 1) == "OK recorded"
    expect number_in(receive("cy")) == 2

    expect finish("ann", 2) == "OK recorded"
    expect receive("di") == "OK ended"
  })
}

test "a batch that's reported as its holder leaves isn't issued again afterward" {
  with_server(() => {
    open_study("motor", "precision=10% min=2")
    expect next("bo") == 1
    (_, receipt, number) = simulate(only: [], () => {
      tasks.all(() => close("bo"), () => finish("ann", 1), () => next("cy"))
    })

    expect receipt == "OK recorded"
    expect (number, next("di")) is (some(1), some(2)) | (some(2), some(3))
  })
}

test "a worker that leaves while it waits takes no batch with it" {
  with_server(() => {
    open_study("motor", "precision=10% min=2 ahead=1 patience=600")
    expect next("bo") == 1
    expect send("cy", "NEXT motor") == "" and send("di", "NEXT motor") == ""
    close("cy")
    close("bo")
    expect number_in(receive("di")) == 1
  })
}

test "waiting connections are served in the order they came, whoever they belong to" {
  with_server(() => {
    open_study("motor", "precision=10% min=2 ahead=1 patience=600")
    for connection in ["bo2", "cy2"] { connect(connection) }
    expect next("ann") == 1
    line = ["cy", "bo", "cy2", "di", "bo2"]
    for waiter in line { expect send(waiter, "NEXT motor") == "" }

    close("ann")
    for waiter in line {
      expect number_in(hear(waiter)) == 1
      close(waiter)
    }
  })
}

test "a batch whose worker leaves is issued again before any new one" {
  with_server(() => {
    open_study("motor", "precision=10% min=2")
    first_issue = send("bo", "NEXT motor")
    expect next("cy") == 2
    close("bo")
    wait(10ms)
    expect send("di", "NEXT motor") == first_issue
  })
}

test "after a restart, just the unfinished batches are issued again" {
  with_server(() => {
    open_study("motor", "precision=10% min=2")
    expect clients.map(client => next(client) else 0) == [1, 2, 3, 4]
    expect finish("ann", 1) == "OK recorded" and finish("cy", 3) == "OK recorded"

    crash_and_restart()
    expect finish("di", 4) == "OK recorded"
    expect next("ann") == 2 and next("cy") == 5
  })
}

test "a worker keeps its batch while its result can't be saved" {
  with_server(() => {
    open_study("motor", "precision=10% min=2")
    expect next("bo") == 1
    set_disk_fault(:full)
    expect finish("bo", 1) == "ERR down"
    expect next("cy") == 2

    set_disk_fault(:ok)
    expect finish("bo", 1) == "OK recorded"
    expect next("bo") == 3
  })
}

// ## Stragglers

test "a spare worker gets a copy of the lowest straggler, once it has run for long enough" {
  with_server(() => {
    open_study("motor", "precision=10% min=2 ahead=2 patience=10")
    first_issue = send("ann", "NEXT motor")
    expect next("bo") == 2
    expect send("cy", "NEXT motor") == ""
    wait(7s)
    expect receive("cy") == ""
    wait(2s)
    expect receive("cy") == first_issue
    expect next("di") == 2

    expect finish("cy", 1) == "OK recorded"
    expect finish("ann", 1) == "OK repeated"
    expect send("ann", "STATUS motor") == "OK running counted=1 finished=1 flagged=0"
  })
}

test "a worker isn't spare while there's a new batch to run" {
  with_server(() => {
    open_study("motor", "precision=10% min=2 ahead=2")
    expect next("ann") == 1
    wait(1h)
    expect next("bo") == 2
    expect next("cy") == 1
  })
}

// ## Issuing checked batches

test "a batch goes to workers that haven't voted on it, before any new one" {
  with_server(() => {
    open_study("d", "precision=20% confirm=1 patience=600")
    connect("ann2")
    first_issue = send("ann", "NEXT d")
    expect number_in(first_issue) == 1 and send("ann", "DONE d 1 {sums_a}") == "OK pending"
    expect number_in(send("ann", "NEXT d")) == 2 and number_in(send("ann2", "NEXT d")) == 3
    expect send("bo", "NEXT d") == first_issue and send("bo", "DONE d 1 {sums_b}") == "OK flagged"
    expect number_in(send("bo", "NEXT d")) == 4 and number_in(send("cy", "NEXT d")) == 1
  })
}

test "a waiting voter doesn't delay another worker, and keeps its place" {
  with_server(() => {
    open_study("e", "precision=20% confirm=1 ahead=1 patience=600")
    connect("ann2")
    expect number_in(send("ann", "NEXT e")) == 1
    for waiter in ["ann2", "bo", "cy"] { expect send(waiter, "NEXT e") == "" }
    expect send("ann", "DONE e 1 {sums_a}") == "OK pending"
    expect number_in(hear("bo")) == 1 and receive("ann2") == ""
    expect send("bo", "DONE e 1 {sums_a}") == "OK recorded"
    expect number_in(hear("ann2")) == 2 and receive("cy") == ""
  })
}

test "a voter that was passed over gets a batch once one is abandoned, voted on or overdue" {
  with_server(() => {
    open_study("motor", "precision=10% min=2 confirm=1 ahead=3 patience=5")
    connect("ann2")
    for number in [1, 3] { expect finish("ann", number) == "OK pending" }
    expect send("bo", "DONE motor 1 {sums_b}") == "OK flagged"
    expect next("bo") == 2
    for waiter in ["ann", "ann2"] { expect send(waiter, "NEXT motor") == "" }

    holder = each("leaves", "votes", "hangs")
    match holder {
      "leaves" => close("bo")
      "votes" => expect finish("bo", 2) == "OK pending"
      else => {
        wait(2s)
        expect hear("ann") == ""
        wait(2s)
      }
    }

    expect number_in(hear("ann")) == 2 and receive("ann2") == ""
    wait(if holder == "hangs" { 10s } else { 5s })  // A copy's wait is doubled.
    expect number_in(hear("ann2")) == 2
  })
}

test "a voter's copy doesn't hold a batch, though its connection is still busy" {
  with_server(() => {
    open_study("f", "precision=20% confirm=1 ahead=1 patience=2 min=1")
    connect("ann2")
    expect number_in(send("ann", "NEXT f")) == 1 and send("ann2", "NEXT f") == ""
    wait(2s)
    expect number_in(receive("ann2")) == 1
    expect send("ann", "DONE f 1 {sums_a}") == "OK pending"
    expect number_in(send("bo", "NEXT f")) == 1

    expect send("ann2", "NEXT f") == "ERR busy"
    expect send("bo", "DONE f 1 {sums_a}") == "OK recorded"
    expect receive("ann2") == "CANCEL f 1"
  })
}

test "after a crash, a vote still counts, and its batch goes to another worker" {
  with_server(() => {
    open_study("g", "precision=20% confirm=1")
    expect send("ann", "DONE g 1 {sums_a}") == "OK pending"
    crash_and_restart()
    expect send("ann", "STATUS g") == "OK running counted=0 finished=0 flagged=0 pending=1"
    expect number_in(send("ann", "NEXT g")) == 2 and number_in(send("bo", "NEXT g")) == 1
    expect send("bo", "DONE g 1 {sums_a}") == "OK recorded"
  })
}

test "a vote frees its batch even if the connection that sent it drops while it's saved" {
  with_server(() => {
    open_study("motor", "precision=10% min=2 confirm=1 ahead=1 patience=600")
    connect("ann2")
    expect next("ann") == 1 and send("bo", "NEXT motor") == ""
    set_disk_fault(:slow(4s))
    expect finish("ann2", 1) == ""
    close("ann2")
    expect receive("bo") == ""
    wait(3s)
    expect number_in(hear("bo")) == 1
  })
}

test "a batch on which every worker disagrees waits for a new name" {
  with_server(() => {
    open_study("motor", "precision=10% min=2 confirm=1 ahead=1 patience=1")
    for i, client in clients {
      expect send(client, "DONE motor 1 {i} {i * i}").starts_with("OK")
    }

    for client in clients { expect send(client, "NEXT motor") == "" }
    wait(30s)
    for client in clients { expect receive(client) == "OK none" }

    crash_and_restart(returning: [], settings: ["TOKENS=eve:{token_of("eve")}"])
    connect("eve")
    expect next("eve") == 1 and send("eve", "DONE motor 1 2 4") == "OK recorded"
  })
}

test "two free workers finish a study whose other workers hang or have voted" {
  with_server(() => {
    open_study("motor", "precision=10% min=2 confirm=1 ahead=3 patience=1")
    connect("ann2")
    expect next("ann") == 1 and next("bo") == 2 and next("ann2") == 3
    expect send("ann", "DONE motor 3 0 0") == "OK pending"
    _ = tasks.map(["cy", "di"], worker => {
      while number_in(send(worker, "NEXT motor", timeout: 40s)) is some(number) {
        _ = finish(worker, number)
      }
    })

    expect send("cy", "ESTIMATE motor") == three_batch_estimate.replace("flagged=0", "flagged=1")
  })
}

// ## Canceling

test "when a study ends, its other batches are canceled, and no other study's are" {
  with_server(() => {
    open_study("motor", "precision=10% min=2")
    expect send("ann", "OPEN marine seed=1 scenarios=9 precision=1%") == "OK"
    expect number_in(send("ann", "NEXT marine")) == 1

    expect next("bo") == 1
    for number in 2..=3 {
      expect next("cy") == number and finish("cy", number) == "OK recorded"
    }

    expect next("cy") == 4 and next("di") == 5
    expect finish("bo", 1) == "OK recorded"

    expect receive("cy") == "CANCEL motor 4" and receive("di") == "CANCEL motor 5"
    expect receive("ann") == "" and receive("bo") == ""
    expect send("cy", "NEXT motor") == "OK ended"
    expect number_in(send("di", "NEXT marine")) == 2
  })
}

test "a worker's batch is canceled while it waits for another study's estimate" {
  with_server(() => {
    open_study("motor", "precision=10% min=2")
    open_study("marine", "precision=1% min=1")
    expect number_in(send("bo", "NEXT marine")) == 1
    expect send("bo", "WAIT motor") == ""

    expect send("ann", "DONE marine 1 2 2") == "OK recorded"
    expect receive("bo") == "CANCEL marine 1"
    finish_first("motor", 3)
    expect receive("bo") == three_batch_estimate
  })
}

test "whatever a worker last sent, it's canceled once, as soon as its study ends" {
  with_server(() => {
    open_study("motor", "precision=10% min=2")
    open_study("marine", "precision=1%")
    expect next("bo") == 1

    command = each(
      "OPEN",
      "PLAN",
      "PRECISION",
      "NEXT",
      "DONE",
      "STATUS",
      "ESTIMATE",
      "SUMS",
      "WAIT",
      "FLAGS",
      "WORKERS",
    )
    arguments = match command {
      "OPEN" => "seed=1 scenarios=2 precision=1%"
      "PRECISION" => "9%"
      "DONE" => "9 {sums_a}"
      else => ""
    }

    _ = write_bytes("bo", "{command} {each("motor", "marine")} {arguments}{each("\n", "")}", 1s)
    finish_first("motor", 3)
    expect hear("bo").count("CANCEL motor 1\n") == 1
    wait(5s)
    expect receive("bo") == ""
  })
}

test "a worker that asks as a study ends is either told so, or canceled" {
  with_server(() => {
    open_study("motor", "precision=10% min=2")
    for number in 1..=2 { expect finish("bo", number) == "OK recorded" }
    expect next("bo") == 3
    (_, reply) = simulate(only: [], () => {
      tasks.all(() => finish("bo", 3), () => send("cy", "NEXT motor"))
    })

    heard = "{reply}\n{receive("cy")}".trim_end()
    expect heard == "OK ended" or (number_in(heard) == 4 and heard.ends_with("\nCANCEL motor 4"))
  })
}

test "a shutdown doesn't wait for workers, whether they're busy or waiting" {
  with_server(() => {
    open_study("motor", "precision=10% min=2 ahead=1")
    expect next("bo") == 1 and send("cy", "NEXT motor") == ""
    since = checkpoint()
    send_sigterm()
    expect since.exit_codes() == [0] and checkpoint().at - since.at < 2_000
  })
}
