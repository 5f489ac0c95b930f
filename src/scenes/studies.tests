// Opening a study, and getting its estimate.
import tasks
import server/scenarios { checkpoint, send_sigterm, wait }
import ../main {
  clients, crash_and_restart, finish, finish_first, open_study, receive, send, three_batch_estimate,
  with_server,
}

with scenarios

// ## Studies

test "a study's plan is saved, with its defaults" {
  with_server(() => {
    expect send("ann", "PLAN motor") == "ERR missing"
    expect send("ann", "OPEN motor precision=0.5% seed=7 scenarios=1000") == "OK"

    crash_and_restart()
    expect send("bo", "PLAN motor")
      == "OK seed=7 scenarios=1000 precision=0.5% confidence=95% min=30 max=1000000 ahead=100 patience=10"
  })
}

test "OPEN can be repeated, but can't change a plan" {
  with_server(() => {
    for _ in 0..2 {
      expect send("ann", "OPEN motor seed=7 scenarios=9 precision=1%") == "OK"
    }

    expect send("ann", "OPEN motor seed=8 scenarios=9 precision=1%") == "ERR exists"
  })
}

test "confirm is part of a plan, and PLAN only shows it above 0" {
  with_server(() => {
    plan = "seed=1 scenarios=2 precision=20%"
    expect send("ann", "OPEN h {plan}") == "OK" and send("ann", "OPEN h {plan} confirm=0") == "OK"
    expect send("ann", "OPEN h {plan} confirm=1") == "ERR exists"
    expect send("ann", "OPEN h {plan} confirm=1000001") == "ERR bad"
    expect send("ann", "PLAN h").ends_with(" patience=10")

    expect send("ann", "OPEN a {plan} confirm=1000000") == "OK"
    expect send("ann", "PLAN a").ends_with(" patience=10 confirm=1000000")
  })
}

test "a max under the default min is refused" {
  with_server(() => {
    plan = "seed=1 scenarios=2 precision=1%"
    expect send("ann", "OPEN m {plan} max=29") == "ERR bad"
    expect send("ann", "PLAN m") == "ERR missing"
    expect send("ann", "OPEN m {plan} max=30") == "OK"
  })
}

test "of two plans that race for a name, one gets it" {
  with_server(() => {
    replies = simulate(only: [], () => {
      tasks.map_index(2, i => send(clients[i], "OPEN motor seed={i} scenarios=9 precision=1%"))
    })

    expect replies.sorted() == ["ERR exists", "OK"]
  })
}

// ## Estimates

test "an estimate is published when its study ends, and later results don't change it" {
  with_server(() => {
    open_study("motor", "precision=10% min=2")
    for number in 1..=2 { expect finish("bo", number) == "OK recorded" }
    expect send("ann", "ESTIMATE motor") == "ERR running"
    expect send("ann", "WAIT motor") == ""
    wait(2m)

    expect finish("bo", 3) == "OK recorded"
    expect receive("ann") == three_batch_estimate
    expect send("bo", "DONE motor 4 9000 81000000") == "OK recorded"
    for command in ["ESTIMATE", "WAIT"] {
      expect send("ann", "{command} motor") == three_batch_estimate
      expect send("ann", "{command} marine") == "ERR missing"
    }
  })
}

test "a study that runs out of batches says so" {
  with_server(() => {
    open_study("motor", "precision=10% min=2 max=2")
    expect send("bo", "DONE motor 2 0 0") == "OK recorded"
    expect send("bo", "DONE motor 3 0 0") == "ERR unissued"
    expect send("bo", "DONE motor 1 1 1") == "OK recorded"
    expect send("ann", "ESTIMATE motor")
      == "OK exhausted mean=0.250000 margin=0.489991 batches=2 scenarios=4 total=1 squares=1 flagged=0"
  })
}

test "a study without losses runs to its last batch" {
  with_server(() => {
    open_study("z", "precision=100% min=2 max=3")
    for number in 1..=2 { expect send("ann", "DONE z {number} 0 0") == "OK recorded" }
    expect send("ann", "ESTIMATE z") == "ERR running"
    expect send("ann", "SUMS z")
      == "OK mean=0.000000 margin=0.000000 batches=2 scenarios=4 total=0 squares=0"

    expect send("ann", "DONE z 3 0 0") == "OK recorded"
    expect send("ann", "ESTIMATE z")
      == "OK exhausted mean=0.000000 margin=0.000000 batches=3 scenarios=6 total=0 squares=0 flagged=0"
  })
}

test "a higher confidence widens the margin, and moves the stopping point" {
  with_server(() => {
    for (name, confidence) in [("lo", "90%"), ("hi", "99%")] {
      open_study(name, "precision=10% min=2 confidence={confidence}")
      finish_first(name, 5)
    }

    expect send("ann", "ESTIMATE lo")
      == "OK precise mean=100.000000 margin=9.496569 batches=2 scenarios=4 total=400 squares=40400 flagged=0"
    expect send("ann", "ESTIMATE hi")
      == "OK precise mean=100.000000 margin=9.735723 batches=4 scenarios=8 total=800 squares=80800 flagged=0"
    expect send("ann", "SUMS lo")
      == "OK mean=100.000000 margin=5.482847 batches=5 scenarios=10 total=1000 squares=101000"
    expect send("ann", "SUMS hi")
      == "OK mean=100.000000 margin=8.586100 batches=5 scenarios=10 total=1000 squares=101000"
  })
}

test "a shutdown answers a client that's waiting for an estimate" {
  with_server(() => {
    open_study("motor", "precision=10% min=2")
    expect send("ann", "WAIT motor") == ""
    since = checkpoint()
    send_sigterm()
    expect since.exit_codes() == [0]
    expect receive("ann") == "ERR running"
  })
}
