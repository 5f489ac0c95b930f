// Signing in, and lines that are wrong, cut off or sent together.
import server/scenarios { close, wait, write_bytes }
import ../main { next, open_study, send, sums_a, token_of, with_server }

with scenarios

test "nothing runs without a valid token" {
  with_server(() => {
    line = each("AUTH {token_of("eve")}", "AUTH", "AUTH ann", "STATUS motor")
    reply = write_bytes("eve", "{line}\nOPEN motor seed=7 scenarios=9 precision=1%\n", 5s)
    expect reply.bytes() == "ERR auth\n"
    expect reply.is_closed()
    expect send("ann", "PLAN motor") == "ERR missing"
  })
}

test "a refusal doesn't show how close a token was" {
  with_server(() => {
    token = token_of("ann")
    almost = token[..token.size - 1]
    guess = each("{almost}", "{almost}0", "{token}0", token.upper_ascii(), "ann:{token}")
    reply = write_bytes("eve", "AUTH {guess}\n", 5s)
    expect reply.bytes() == "ERR auth\n" and reply.is_closed()
  })
}

test "a line that isn't a command closes the connection, and the lines after it aren't run" {
  with_server(() => {
    line = each("HELLO", "", "PLAN {"x".repeat(2_000)}")
    reply = write_bytes("bo", "{line}\nOPEN motor seed=7 scenarios=9 precision=1%\n", 1s)
    expect reply.bytes() == "ERR unknown\n"
    expect reply.is_closed()
    expect send("ann", "PLAN motor") == "ERR missing"
  })
}

test "a report that's cut off by a disconnect isn't taken for a smaller one" {
  with_server(() => {
    open_study("motor", "precision=10% min=2")
    _ = write_bytes("bo", "DONE motor 1 2 2", 1s)
    close("bo")
    wait(1s)
    expect send("ann", "STATUS motor") == "OK running counted=0 finished=0 flagged=0"
  })
}

test "a reply isn't held up by a later request that has to wait" {
  with_server(() => {
    open_study("motor", "precision=10% min=2 ahead=2")
    expect next("bo") == 1 and next("cy") == 2
    expect send("cy", "DONE motor 2 {sums_a}\n{each("NEXT", "WAIT")} motor") == "OK recorded"
  })
}
