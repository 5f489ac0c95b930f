// What DONE makes of a report, and what FLAGS and WORKERS then show.
import tasks
import server/scenarios { set_disk_fault, wait }
import ../main {
  clients, connect, crash_and_restart, finish, next, open_study, receive, reconnect, send, sums_a,
  sums_b, token_of, with_server, with_tokens,
}

with scenarios

// ## Results

test "results wait behind a gap, and those past the stopping point don't count" {
  with_server(() => {
    open_study("motor", "precision=10% min=2")
    for number in 2..=5 { expect finish("bo", number) == "OK recorded" }
    expect send("ann", "STATUS motor") == "OK running counted=0 finished=4 flagged=0"

    expect finish("cy", 1) == "OK recorded"
    expect send("ann", "STATUS motor") == "OK precise counted=3 finished=5 flagged=0"
  })
}

test "a report that's refused doesn't count" {
  with_server(() => {
    open_study("motor", "precision=10% min=2 ahead=3")
    expect send("bo", "DONE marine 1 {sums_a}") == "ERR missing"
    expect finish("bo", 4) == "ERR unissued"
    expect send("bo", "DONE motor 1 200 19999") == "ERR impossible"
    expect send("ann", "STATUS motor") == "OK running counted=0 finished=0 flagged=0"
  })
}

test "sums that only fractional losses could have can't end a study with a margin of 0" {
  with_server(() => {
    expect send("ann", "OPEN motor seed=1 scenarios=100 precision=1% min=1") == "OK"
    expect send("bo", "DONE motor 1 10 1") == "ERR impossible"
    expect send("bo", "DONE motor 1 10 10") == "OK recorded"
    expect send("ann", "ESTIMATE motor") == "ERR running"
  })
}

test "a batch that three workers report at once counts once" {
  with_server(() => {
    open_study("motor", "precision=10% min=2")
    replies = simulate(only: [], () => tasks.map_index(3, i => finish(clients[i], 1)))
    expect replies.sorted() == ["OK recorded", "OK repeated", "OK repeated"]
    expect send("ann", "STATUS motor") == "OK running counted=1 finished=1 flagged=0"
  })
}

test "whatever fails, an acknowledged result is kept, and one that's sent again counts once" {
  with_server(() => {
    open_study("motor", "precision=10% min=2")
    for number in [2, 3] { expect finish("bo", number) == "OK recorded" }
    reply = simulate(() => finish("cy", 1))

    // A write can outlast its connection, and STATUS doesn't show it until it's on disk.
    wait(10s)
    reconnect("bo")
    status = send("bo", "STATUS motor")
    was_saved = status == "OK precise counted=3 finished=3 flagged=0"
    was_dropped = status == "OK running counted=0 finished=2 flagged=0"
    expect was_saved or (was_dropped and reply != "OK recorded")

    expect finish("bo", 1) == if was_saved { "OK repeated" } else { "OK recorded" }
    expect send("bo", "STATUS motor") == "OK precise counted=3 finished=3 flagged=0"
  })
}

test "a result that isn't on disk yet is neither shown nor acknowledged to a second worker" {
  with_server(() => {
    open_study("motor", "precision=10% min=2")
    set_disk_fault(:slow(4s))
    expect finish("bo", 1) == "" and finish("cy", 1) == ""
    expect send("ann", "STATUS motor") == "OK running counted=0 finished=0 flagged=0"

    set_disk_fault(:ok)
    wait(4s)
    expect receive("bo") == "OK recorded" and receive("cy") == "OK repeated"
  })
}

test "a report that's still being saved when its connection drops counts once" {
  with_server(() => {
    open_study("motor", "precision=10% min=2")
    set_disk_fault(:slow(4s))
    expect finish("cy", 1) == ""
    reconnect("cy")
    set_disk_fault(:ok)
    expect send("cy", "STATUS motor") == "OK running counted=0 finished=0 flagged=0"
    expect finish("cy", 1) == ""

    wait(4s)
    expect receive("cy") == "OK repeated"
    expect send("cy", "STATUS motor") == "OK running counted=1 finished=1 flagged=0"
  })
}

test "a worker keeps its batch when it reports the same number in another study" {
  with_server(() => {
    open_study("motor", "precision=10% min=2")
    expect send("ann", "OPEN marine seed=1 scenarios=9 precision=1%") == "OK"
    expect next("bo") == 1
    expect send("bo", "DONE marine 1 0 0") == "OK recorded"
    expect send("bo", "NEXT motor") == "ERR busy" and next("cy") == 2
  })
}

// ## Flags

test "a duplicate that disagrees is flagged, even after the end, and changes nothing else" {
  with_server(() => {
    open_study("motor", "precision=10% min=2")
    for number in 1..=4 { expect finish("bo", number) == "OK recorded" }
    expect send("ann", "FLAGS motor") == "OK 0"

    expect send("cy", "DONE motor 4 200 20202") == "OK flagged"
    expect send("cy", "DONE motor 1 202 20402") == "OK flagged"
    expect send("di", "DONE motor 1 0 0") == "OK flagged"
    expect finish("di", 1) == "OK repeated"

    crash_and_restart()
    expect send("ann", "STATUS motor") == "OK precise counted=3 finished=4 flagged=2"
    expect send("ann", "FLAGS motor")
      == "OK 2\n1 bo 200 20200 cy 202 20402\n4 bo 200 20200 cy 200 20202"
    expect send("ann", "FLAGS motor 1") == "OK 1\n4 bo 200 20200 cy 200 20202"
    expect send("ann", "FLAGS marine") == "ERR missing"
  })
}

test "two runs that disagree are flagged when they arrive together" {
  with_server(() => {
    open_study("motor", "precision=10% min=2")
    replies = simulate(only: [], () => {
      tasks.map_index(2, i => send(clients[i], "DONE motor 1 {i} {i}"))
    })

    expect replies.sorted() == ["OK flagged", "OK recorded"]
    expect send("ann", "STATUS motor") == "OK running counted=1 finished=1 flagged=1"
  })
}

test "a run with impossible sums is flagged, whether it's before or after the one that counts" {
  with_server(() => {
    open_study("motor", "precision=10% min=2")
    if each(true, false) {
      expect send("cy", "DONE motor 1 200 100") == "ERR impossible"
      expect send("ann", "FLAGS motor") == "OK 0"
      crash_and_restart()
      expect finish("bo", 1) == "OK recorded"
    } else {
      expect finish("bo", 1) == "OK recorded"
      expect send("cy", "DONE motor 1 200 100") == "OK flagged"
    }

    expect send("bo", "STATUS motor") == "OK running counted=1 finished=1 flagged=1"
    expect send("bo", "FLAGS motor") == "OK 1\n1 bo 200 20200 cy 200 100"
  })
}

test "sums over the limit raise no flag, parity isn't checked, and FLAGS takes a batch's number" {
  with_server(() => {
    open_study("r", "precision=1%")
    too_large = "DONE r 1 1{"0".repeat(17)}1 1{"0".repeat(32)}"  // 10^18 + 1, and 10^32
    expect send("bo", too_large) == "ERR bad"
    expect send("ann", "DONE r 1 200 20201") == "OK recorded"
    expect send("bo", too_large) == "ERR bad"
    expect send("ann", "STATUS r") == "OK running counted=1 finished=1 flagged=0"

    expect send("ann", "FLAGS r 0") == "ERR bad"
    expect send("ann", "FLAGS r 1 2") == "ERR args"
    expect send("ann", "FLAGS r 1000000") == "OK 0"
  })
}

test "a flag's line has seven words, whatever its workers are called" {
  (name, word) = each(
    ("rack 7", "rack%207"),
    ("rack\u{A0}7", "rack%C2%A07"),
    ("rack%207", "rack%25207"),
    ("ann@rack/7", "ann@rack/7"),
  )
  with_tokens("{name}:{token_of("bo")}", () => {
    expect send("bo", "AUTH {token_of("bo")}") == "OK {name}"
    expect send("bo", "OPEN motor seed=1 scenarios=2 precision=1%") == "OK"
    expect finish("bo", 1) == "OK recorded" and send("bo", "DONE motor 1 0 0") == "OK flagged"
    expect send("bo", "FLAGS motor") == "OK 1\n1 {word} 200 20200 {word} 0 0"
  })
}

// ## Votes

test "with confirm=2, every second batch takes two workers" {
  with_server(() => {
    open_study("a", "precision=20% min=2 confirm=2")
    connect("ann2")
    expect send("ann", "PLAN a").ends_with(" patience=10 confirm=2")
    expect send("ann", "DONE a 1 {sums_a}") == "OK recorded"
    for ann in ["ann", "ann2"] { expect send(ann, "DONE a 2 {sums_a}") == "OK pending" }
    expect send("ann", "STATUS a") == "OK running counted=1 finished=1 flagged=0 pending=1"

    expect send("bo", "DONE a 2 {sums_a}") == "OK recorded"
    expect send("ann", "ESTIMATE a")
      == "OK precise mean=100.000000 margin=11.315858 batches=2 scenarios=4 total=400 squares=40400 flagged=0"
    expect send("ann", "WORKERS a").lines() == [
      "OK 2",
      "ann agreed=1 outvoted=0 pending=0 alone=1",
      "bo agreed=1 outvoted=0 pending=0 alone=0",
    ]
  })
}

test "a third worker settles a dispute, and the flag then shows who was outvoted" {
  with_server(() => {
    open_study("b", "precision=20% min=1 confirm=1")
    expect send("di", "DONE b 1 {sums_b}") == "OK pending"
    expect send("ann", "DONE b 1 {sums_a}") == "OK flagged"
    expect send("ann", "FLAGS b") == "OK 1\n1 di 180 16400 ann 200 20200"
    expect send("di", "DONE b 1 {sums_a}") == "OK flagged"
    expect send("ann", "STATUS b") == "OK running counted=0 finished=0 flagged=1 pending=1"

    expect send("bo", "DONE b 1 {sums_a}") == "OK recorded"
    for is_late in [false, true] {
      if is_late { expect send("cy", "DONE b 1 {sums_b}") == "OK flagged" }
      expect send("ann", "FLAGS b") == "OK 1\n1 ann 200 20200 di 180 16400"
      expect send("ann", "ESTIMATE b")
        == "OK precise mean=100.000000 margin=19.599640 batches=1 scenarios=2 total=200 squares=20200 flagged=1"
    }

    expect send("ann", "WORKERS b").lines() == [
      "OK 4",
      "ann agreed=1 outvoted=0 pending=0 alone=0",
      "bo agreed=1 outvoted=0 pending=0 alone=0",
      "cy agreed=0 outvoted=1 pending=0 alone=0",
      "di agreed=0 outvoted=1 pending=0 alone=0",
    ]
  })
}

test "impossible sums are no vote, and are flagged once there is one" {
  with_server(() => {
    open_study("c", "precision=20% min=2 confirm=1")
    expect send("di", "DONE c 1 200 100") == "ERR impossible"
    expect send("ann", "WORKERS c") == "OK 0"
    expect send("ann", "DONE c 1 {sums_a}") == "OK pending"
    expect send("ann", "FLAGS c") == "OK 1\n1 ann 200 20200 di 200 100"
    expect send("di", "DONE c 1 {sums_a}") == "OK recorded"
    expect send("ann", "STATUS c") == "OK running counted=1 finished=1 flagged=1 pending=0"
  })
}

test "of votes that arrive together, two workers' finish a batch, and one worker's don't" {
  with_server(() => {
    open_study("motor", "precision=10% min=2 confirm=1")
    connect("ann2")
    own = simulate(only: [], () => tasks.all(() => finish("ann", 1), () => finish("ann2", 1)))
    expect own == ("OK pending", "OK pending")

    replies = simulate(only: [], () => tasks.map_index(3, i => finish(clients[i], 2)))
    expect replies.sorted() == ["OK pending", "OK recorded", "OK repeated"]
    expect send("ann", "STATUS motor") == "OK running counted=0 finished=1 flagged=0 pending=1"
  })
}

test "whatever fails, an acknowledged vote is kept, and one that's sent again counts once" {
  with_server(() => {
    open_study("motor", "precision=10% min=2 confirm=1")
    reply = simulate(() => finish("cy", 1))

    wait(10s)
    for client in ["bo", "cy"] { reconnect(client) }
    status = send("bo", "STATUS motor")
    was_saved = status == "OK running counted=0 finished=0 flagged=0 pending=1"
    was_dropped = status == "OK running counted=0 finished=0 flagged=0 pending=0"
    expect was_saved or (was_dropped and reply != "OK pending")
    expect finish("cy", 1) == "OK pending" and finish("bo", 1) == "OK recorded"
  })
}

// ## Workers

test "without confirming, WORKERS counts just the results in the unbroken run" {
  with_server(() => {
    open_study("h", "precision=20% min=2")
    expect send("ann", "DONE h 1 {sums_a}") == "OK recorded"
    expect send("bo", "DONE h 1 {sums_b}") == "OK flagged"
    expect send("bo", "DONE h 3 {sums_a}") == "OK recorded"
    expect send("ann", "STATUS h") == "OK running counted=1 finished=2 flagged=1"
    expect send("ann", "WORKERS h") == "OK 1\nann agreed=0 outvoted=0 pending=0 alone=1"
    expect send("ann", "WORKERS nosuch") == "ERR missing"

    // This ends the study, and bo's batch is past the stopping point.
    expect send("ann", "DONE h 2 {sums_a}") == "OK recorded"
    expect send("ann", "WORKERS h") == "OK 1\nann agreed=0 outvoted=0 pending=0 alone=2"
  })
}

test "WORKERS sorts names by their bytes, and then encodes them" {
  names: List<Text> = ["\u{E9}", "a!", "a b", "Z"]
  tokens = List.filled_by(4, i => "{names[i]}:{token_of(clients[i])}").join(",")
  with_tokens(tokens, () => {
    for i, client in clients {
      expect send(client, "AUTH {token_of(client)}") == "OK {names[i]}"
    }

    open_study("motor", "precision=10% min=2 confirm=1")
    for i, client in clients { expect finish(client, i + 1) == "OK pending" }

    words = ["Z", "a%20b", "a!", "%C3%A9"]
    lines = words.map(word => "\n{word} agreed=0 outvoted=0 pending=1 alone=0")
    expect send("ann", "WORKERS motor") == "OK 4{lines.join("")}"
  })
}
