// PRECISION, and SUMS, which shows what a looser one may leave out.
import tasks
import server/scenarios { set_disk_fault, wait, write_bytes }
import ../main {
  clients, connect, crash_and_restart, finish_first, hear, number_in, open_request, open_study,
  receive, reconnect, send, sums_a, sums_b, three_batch_estimate, with_server,
}

with scenarios

// ## Changing the precision

test "after a looser precision, workers carry on with the batches that they hold" {
  with_server(() => {
    open_study("a", "precision=1% min=2 patience=600")
    finish_first("a", 2)
    expect number_in(send("bo", "NEXT a")) == 3
    expect send("ann", "PRECISION a 10%") == "OK"
    expect send("ann", "STATUS a") == "OK running counted=2 finished=2 flagged=0"
    expect receive("bo") == "" and send("bo", "DONE a 3 {sums_a}") == "OK recorded"
    expect send("ann", "ESTIMATE a") == three_batch_estimate
  })
}

test "a study that needs no more batches ends at once, and its precision is then fixed" {
  with_server(() => {
    open_study("b", "precision=1% ahead=1 min=2 patience=600")
    finish_first("b", 3)
    expect number_in(send("bo", "NEXT b")) == 4
    expect send("cy", "NEXT b") == "" and send("di", "WAIT b") == ""
    expect send("ann", "PRECISION b 10%") == "OK"
    expect hear("bo") == "CANCEL b 4\n" and hear("cy") == "OK ended\n"
    expect hear("di") == "{three_batch_estimate}\n"

    plan = send("ann", "PLAN b")
    expect send("ann", "PRECISION b 10.0%") == "OK"
    expect send("ann", "PRECISION b 5%") == "ERR ended"
    expect send("ann", "PLAN b") == plan and send("ann", "ESTIMATE b") == three_batch_estimate
  })
}

test "waiting workers hear at once that a precision ended their study, though none held a batch" {
  with_server(() => {
    open_study("b", "precision=1% ahead=1 confirm=4 min=2 patience=600")
    finish_first("b", 3)
    connect("bo2")
    expect send("bo", "DONE b 4 {sums_a}") == "OK pending"
    for waiter in ["bo", "bo2"] { expect send(waiter, "NEXT b") == "" }
    wait(500ms)
    expect send("ann", "PRECISION b 10%") == "OK"
    for waiter in ["bo", "bo2"] { expect hear(waiter) == "OK ended\n" }
  })
}

test "a precision can be tightened, and changed again" {
  with_server(() => {
    open_study("c", "precision=12% min=2 patience=600")
    finish_first("c", 1)
    expect send("ann", "PRECISION c 5%") == "OK" and send("ann", "PRECISION c 8%") == "OK"
    for number in 2..=3 {
      expect send("ann", "DONE c {number} {sums_a}") == "OK recorded"
    }

    expect send("ann", "STATUS c") == "OK running counted=3 finished=3 flagged=0"
    expect send("ann", "DONE c 4 {sums_a}") == "OK recorded"
    expect send("ann", "ESTIMATE c")
      == "OK precise mean=100.000000 margin=7.407968 batches=4 scenarios=8 total=800 squares=80800 flagged=0"
  })
}

test "an exhausted study's precision can't change" {
  with_server(() => {
    open_study("d", "precision=1% max=2 min=2 patience=600")
    finish_first("d", 2)
    expect send("ann", "PRECISION d 50%") == "ERR ended"
    expect send("ann", "STATUS d") == "OK exhausted counted=2 finished=2 flagged=0"
  })
}

test "a new precision survives a crash, and so do the votes before it" {
  with_server(() => {
    open_study("e", "precision=1% confirm=2 min=2 patience=600")
    finish_first("e", 1)
    expect send("ann", "DONE e 2 {sums_a}") == "OK pending"
    expect send("ann", "PRECISION e 12%") == "OK"

    crash_and_restart()
    expect send("bo", "STATUS e") == "OK running counted=1 finished=1 flagged=0 pending=1"
    expect send("bo", "DONE e 2 {sums_a}") == "OK recorded"
    expect send("bo", "ESTIMATE e")
      == "OK precise mean=100.000000 margin=11.315858 batches=2 scenarios=4 total=400 squares=40400 flagged=0"
  })
}

test "PLAN shows the new precision, and OPEN compares with it" {
  with_server(() => {
    for name in ["f", "other"] { open_study(name, "precision=1% min=2 patience=600") }
    plan = send("ann", "PLAN f")
    expect send("ann", "PRECISION f {each("2%", "2.00%")}") == "OK"
    expect send("ann", "PLAN f") == plan.replace(" precision=1% ", " precision=2% ")
    expect send("ann", "PLAN other") == plan
    expect send("ann", open_request("f", "precision=1% min=2 patience=600")) == "ERR exists"
    expect send("ann", open_request("f", "precision=2% min=2 patience=600")) == "OK"
  })
}

test "a bad PRECISION changes nothing, and leaves the connection open" {
  with_server(() => {
    open_study("f", "precision=2% min=2 patience=600")
    plan = send("ann", "PLAN f")
    for words in ["f", "f 3% 4%"] { expect send("ann", "PRECISION {words}") == "ERR args" }
    for words in ["f 3", "f 0%", "f 100.0001%", "nosuch 0%"] {
      expect send("ann", "PRECISION {words}") == "ERR bad"
    }

    expect send("ann", "PRECISION nosuch 3%") == "ERR missing"
    expect send("ann", "PLAN f") == plan
  })
}

test "a study that stops at an earlier batch keeps its later ones, and still compares them" {
  with_server(() => {
    open_study("g", "precision=1% ahead=2 confirm=8 min=2 patience=600")
    finish_first("g", 6)
    expect send("cy", "DONE g 5 {sums_b}") == "OK flagged"
    expect send("cy", "DONE g 8 {sums_a}") == "OK pending"
    expect number_in(send("bo", "NEXT g")) == 7
    expect send("ann", "PRECISION g 10%") == "OK" and receive("bo") == "CANCEL g 7"

    if each(false, true) { crash_and_restart() }

    expect send("ann", "STATUS g") == "OK precise counted=3 finished=6 flagged=1 pending=1"
    expect send("ann", "WORKERS g").lines() == [
      "OK 2",
      "ann agreed=0 outvoted=0 pending=0 alone=3",
      "cy agreed=0 outvoted=0 pending=1 alone=0",
    ]

    // These are more than `ahead` past the stopping point, but could have been issued.
    expect send("di", "DONE g 6 {sums_b}") == "OK flagged"
    for number in 7..=8 {
      expect send("bo", "DONE g {number} {sums_a}") == "OK recorded"
    }

    expect send("bo", "DONE g 9 {sums_a}") == "ERR unissued"
    expect send("ann", "ESTIMATE g") == three_batch_estimate.replace("flagged=0", "flagged=2")
  })
}

test "a looser precision gives the same estimate, whichever reports it races with" {
  with_server(() => {
    open_study("h", "precision=1% min=2 patience=600")
    finish_first("h", 2)
    replies = simulate(only: [], () => {
      tasks.map_index(4, i => {
        send(clients[i], if i == 0 { "PRECISION h 10%" } else { "DONE h {i + 2} {sums_a}" })
      })
    })

    expect replies == ["OK", "OK recorded", "OK recorded", "OK recorded"]
    expect send("ann", "ESTIMATE h") == three_batch_estimate
  })
}

test "a tighter precision that races with the last report either applies or is too late" {
  with_server(() => {
    open_study("h", "precision=10% min=2 patience=600")
    finish_first("h", 2)
    (reply, receipt) = simulate(only: [], () => {
      tasks.all(() => send("ann", "PRECISION h 5%"), () => send("bo", "DONE h 3 {sums_a}"))
    })

    expect receipt == "OK recorded"
    (precision, estimate) = (send("ann", "PLAN h").words().list()[3], send("ann", "ESTIMATE h"))
    expect (reply, precision, estimate)
      == if reply == "OK" {
        ("OK", "precision=5%", "ERR running")
      } else {
        ("ERR ended", "precision=10%", three_batch_estimate)
      }
  })
}

test "of two precisions that race to end a study, one does" {
  with_server(() => {
    open_study("h", "precision=1% min=2 patience=600")
    finish_first("h", 4)
    replies = simulate(only: [], () => {
      tasks.all(() => send("ann", "PRECISION h 10%"), () => send("bo", "PRECISION h 8%"))
    })

    expect (replies, send("ann", "STATUS h"))
      == if replies.0 == "OK" {
        (("OK", "ERR ended"), "OK precise counted=3 finished=4 flagged=0")
      } else {
        (("ERR ended", "OK"), "OK precise counted=4 finished=4 flagged=0")
      }
  })
}

test "whatever fails, a precision is saved with its estimate or not at all, and can be resent" {
  with_server(() => {
    open_study("h", "precision=1% min=2 patience=600")
    finish_first("h", 4)
    reply = simulate(() => send("cy", "PRECISION h 10%"))

    wait(10s)
    reconnect("bo")
    (plan, estimate) = (send("bo", "PLAN h"), send("bo", "ESTIMATE h"))
    was_saved = plan.contains(" precision=10% ") and estimate == three_batch_estimate
    was_dropped = plan.contains(" precision=1% ") and estimate == "ERR running"
    expect was_saved or (was_dropped and reply != "OK")
    expect send("bo", "PRECISION h 10%") == "OK"
      and send("bo", "ESTIMATE h") == three_batch_estimate
  })
}

test "a precision that isn't on disk yet is neither shown nor acknowledged to a second client" {
  with_server(() => {
    open_study("h", "precision=1% min=2 patience=600")
    set_disk_fault(:slow(4s))
    expect send("bo", "PRECISION h 2%") == "" and send("cy", "PRECISION h 2%") == ""
    expect send("ann", "PLAN h").contains(" precision=1% ")

    set_disk_fault(:ok)
    wait(4s)
    expect receive("bo") == "OK" and receive("cy") == "OK"
  })
}

test "changes that wait their turns hold up no earlier reply, no SUMS and no other study's change" {
  with_server(() => {
    for name in ["h", "other"] { open_study(name, "precision=1% min=2 patience=600") }
    connect("bo2")
    sums = "OK batches=0 scenarios=0 total=0 squares=0"
    set_disk_fault(:slow(10s))
    for at, client in ["bo", "cy", "di", "bo2"] {
      expect send(client, "SUMS h\nPRECISION h {at + 2}%") == sums
    }

    expect write_bytes("ann", "PRECISION other 2%\n", 25s).bytes() == "OK\n"
    expect send("ann", "PLAN h").contains(" precision=2% ")

    set_disk_fault(:ok)
    wait(15s)
    for client in ["bo", "cy", "di", "bo2"] { expect receive(client) == "OK" }
    expect send("ann", "PLAN h").contains(" precision=5% ")
  })
}

// ## The sums of the whole run

test "SUMS shows a loss that a looser precision left out, and takes in late results up to a gap" {
  with_server(() => {
    open_study("t", "precision=1%")
    for number in 1..=200 {
      sums = if number == 31 { "1000000 1000000000000" } else { sums_a }
      expect send("ann", "DONE t {number} {sums}") == "OK recorded"
    }

    whole = "OK mean=2599.500000 margin=4899.421360 batches=200 scenarios=400 total=1039800 squares=1000004019800"
    estimate = "OK precise mean=100.000000 margin=2.551656 batches=30 scenarios=60 total=6000 squares=606000 flagged=0"
    expect send("ann", "SUMS t") == whole
    expect send("ann", "PRECISION t 2.5517%") == "OK"
    expect send("ann", "ESTIMATE t") == estimate and send("ann", "SUMS t") == whole

    crash_and_restart()
    expect send("ann", "SUMS t") == whole
    expect send("ann", "DONE t 202 {sums_a}") == "OK recorded" and send("ann", "SUMS t") == whole
    expect send("ann", "DONE t 201 {sums_a}") == "OK recorded"
    expect send("ann", "SUMS t")
      == "OK mean=2574.752475 margin=4850.912226 batches=202 scenarios=404 total=1040200 squares=1000004060200"
    expect send("ann", "ESTIMATE t") == estimate
  })
}

test "SUMS stops at a batch that isn't confirmed" {
  with_server(() => {
    open_study("v", "precision=1% confirm=2")
    replies = [1, 2, 3].map(number => send("ann", "DONE v {number} {sums_a}"))
    expect replies == ["OK recorded", "OK pending", "OK recorded"]
    expect send("ann", "SUMS v")
      == "OK mean=100.000000 margin=19.599640 batches=1 scenarios=2 total=200 squares=20200"
    expect send("bo", "DONE v 2 {sums_a}") == "OK recorded"
    expect send("ann", "SUMS v")
      == "OK mean=100.000000 margin=8.765226 batches=3 scenarios=6 total=600 squares=60600"
  })
}

test "after disagreements, SUMS has an unchecked batch's first report, and a checked one's winner" {
  with_server(() => {
    open_study("d", "precision=1% confirm=2")
    expect send("di", "DONE d 1 {sums_b}") == "OK recorded"
    expect send("ann", "DONE d 1 {sums_a}") == "OK flagged"

    expect send("di", "DONE d 2 {sums_b}") == "OK pending"
    expect send("ann", "DONE d 2 {sums_a}") == "OK flagged"
    expect send("bo", "DONE d 2 {sums_a}") == "OK recorded"
    expect send("ann", "SUMS d")
      == "OK mean=95.000000 margin=12.651514 batches=2 scenarios=4 total=380 squares=36600"
  })
}

test "SUMS has no mean or margin until there are two scenarios, and has STATUS's errors" {
  with_server(() => {
    expect send("ann", "OPEN s seed=1 scenarios=1 precision=1%") == "OK"
    expect send("ann", "SUMS s") == "OK batches=0 scenarios=0 total=0 squares=0"
    expect send("ann", "DONE s 1 7 49") == "OK recorded"
    expect send("ann", "SUMS s") == "OK batches=1 scenarios=1 total=7 squares=49"
    expect send("ann", "DONE s 2 9 81") == "OK recorded"
    expect send("ann", "SUMS s")
      == "OK mean=8.000000 margin=1.959964 batches=2 scenarios=2 total=16 squares=130"

    for request in ["SUMS", "SUMS s 1"] { expect send("ann", request) == "ERR args" }
    expect send("ann", "SUMS S!") == "ERR bad" and send("ann", "SUMS nosuch") == "ERR missing"
  })
}
