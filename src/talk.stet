// Handles one connection. A write gets its reply only once it's on disk, and a read sees only
// what's on disk.
import cores
import error
import net
import server/auth_throttle
import server/config
import server/listener
import server/rules
import server/saved_state
import ./dispatch { Lease }
import ./plans { BatchNumber, Name, Precision }
import ./protocol
import ./rejection { Rejection }
import ./replies
import ./state { Report, database }
import ./tallies { Losses }
import ./turns

const max_line_size = 1_024

pub const options: listener.Options = listener.Options {
  request_read_timeout: 30s,
  shutdown_timeout: 4s,
}

// A client that has signed in, and the batch that it's working on.
type Session { client: Text, lease: Lease? = none }

pub fn handle_connection(edit connection: listener.Connection, tokens: config.Tokens) {
  // No command runs until a token has been accepted.
  claim before Session.respond(_, _, _) { auth_throttle.verify_token_text returned :valid(_) }

  client = sign_in(edit connection, tokens) else return
  var session = Session { client }

  // A batch can take any length of time. TCP keepalive drops a worker whose machine has died.
  connection.idle_timeout = forever
  loop {
    line = session.read_request(edit connection)
    reply = session.respond(edit connection, protocol.parse(line)) catch e {
      match e {
        // The client may be speaking another protocol, so its later lines mustn't run as commands.
        Rejection(:unknown) => return connection.send("ERR unknown\n")
        Rejection(reason) => "ERR {reason.name}"
        listener.EndReason(reason) => fail reason
        error.Error(failure) => {
          Log.line("can't save a change: {failure}")
          "ERR down"
        }
      }
    }

    connection.send("{reply}\n")
  }
}

// The listener calls this when a connection ends, unless handle_connection returned normally.
pub fn send_goodbye(socket: net.Conn, reason: listener.EndReason) {
  match reason {
    :full => _ = Net.write(socket, "ERR full\n")
    :too_long => _ = Net.write(socket, "ERR unknown\n")
    :draining | :idle | :stopped(_) | :closed | :aborted => {}
  }
}

// Reads the first line, and returns the name of the token's owner if it's a valid AUTH.
fn sign_in(edit connection: listener.Connection, tokens: config.Tokens) -> Text? {
  connection.mark_idle()
  line = connection.read_line(max_line_size).utf8_lossy()
  outcome = match line.words().list() {
    ["AUTH", token] => auth_throttle.verify_token_text(connection.socket, token, tokens)
    else => :invalid
  }

  connection.send(match outcome {
    :valid(name) => "OK {name}\n"
    :invalid => "ERR auth\n"
    :try_later => "ERR later\n"
  })

  if outcome is :valid(name) { name } else { none }
}

// Waits for the next line. If the study of the client's batch ends first, the batch is canceled.
fn Session.read_request(edit self, edit connection: listener.Connection) -> List<u8> {
  loop {
    @cancel_if_ended(edit connection)
    lease = @lease else break
    ending = watch_for_end([lease.name])
    connection.mark_idle()
    return connection.read_line_or(max_line_size, ending.key, () => ending.is_due()) else continue
  }

  connection.mark_idle()  // A shutdown doesn't wait for a connection that is between requests.
  connection.read_line(max_line_size)
}

fn Session.cancel_if_ended(edit self, edit connection: listener.Connection) {
  if @lease is some(lease) and database.state().has_ended(lease.name) {
    connection.send("CANCEL {lease.name} {lease.number}\n")
    @lease = none
  }
}

// Is due once any of these studies has ended. It only reads their estimates, so saving a result
// doesn't wake every worker.
fn watch_for_end(names: [Text]) -> saved_state.Watch {
  database.watch(state => names.any(name => state.has_ended(name))) catch _ {
    fail listener.EndReason.aborted
  }
}

fn Session.respond(
  edit self,
  edit connection: listener.Connection,
  request: protocol.Request,
) -> Text {
  match request {
    :open(name, plan) => {
      database.change(rules.no_caller(), (state, _) => state.open(name, plan))
      "OK"
    }
    :plan(name) => replies.describe_plan(database.state().study(name).plan)
    :precision(name, precision) => schedule_precision(edit connection, name, precision)
    :next(name) => @take_batch(edit connection, name)
    :done(name, number, losses) => @finish_batch(name, number, losses)
    :status(name) => replies.describe_status(database.state(), name)
    :estimate(name) => replies.describe_estimate(database.state(), name)
    :sums(name) => schedule_sums(edit connection, name)
    :wait(name) => {
      @wait_for_end(edit connection, name)
      replies.describe_estimate(database.state(), name)
    }
    :flags(name, after) => replies.list_flags(database.state(), name, after)
    :workers(name) => schedule_workers(name)
  }
}

// ## Requests that read many batches

// A change adds up the run again, and can't be paused while it does. So changes take turns.
fn schedule_precision(
  edit connection: listener.Connection,
  name: Name,
  precision: Precision,
) -> Text {
  // A change is only acknowledged once it has been saved.
  claim if succeeds { saved_state.Database.change returned _ }

  // `send` holds a reply back if the next request has arrived, but it mustn't wait for this turn.
  connection.flush()
  turns.recount(:precision, name, () => {
    database.change(rules.no_caller(), (state, _) => state.set_precision(name, precision))
  })

  dispatch.note_precision(name)
  "OK"
}

// SUMS reads at most `ahead` results, so one is too short to need pausing. It's thousands in a row
// that would hold up other connections, and taking turns spreads those out.
fn schedule_sums(edit connection: listener.Connection, name: Name) -> Text {
  connection.flush()  // As above, an earlier reply mustn't wait for this turn.
  turns.recount(:sums, name, () => replies.describe_sums(database.state(), name))
}

// WORKERS may read a million batches, which would be too long even for one turn. `cores.compute`
// pauses it regularly, so that other connections are served meanwhile.
fn schedule_workers(name: Name) -> Text {
  saved = database.state()
  cores.compute(() => replies.list_workers(saved, name)) else fail listener.EndReason.aborted
}

// ## Batches and waiting

fn Session.take_batch(edit self, edit connection: listener.Connection, name: Name) -> Text {
  plan = database.state().study(name).plan
  if @lease is not none { fail Rejection.busy }

  offer = dispatch.wait_for_offer(edit connection, name, @client) else return "OK none"
  :batch(lease) = take offer else return "OK ended"
  reply = replies.describe_batch(plan, lease.number)
  @lease = lease
  reply
}

fn Session.finish_batch(edit self, name: Name, number: BatchNumber, losses: Losses) -> Text {
  // A report is only acknowledged once it has been saved.
  claim if succeeds { saved_state.Database.change returned _ }

  report = Report { worker: @client, losses }
  receipt = turns.report(name, () => {
    database.change(rules.no_caller(), (state, _) => state.report(name, number, report))
  })

  if receipt is :impossible { fail Rejection.impossible }
  if receipt is :flagged {
    Log.line("{report.worker} disagrees about batch {number} of {name}")
  }

  // The batch is only let go once its report is saved, or it could be issued again.
  dispatch.note_report(name, number)
  if @lease is some(lease) and lease.name == name and lease.number == number { @lease = none }
  "OK {receipt.name}"
}

// A shutdown doesn't interrupt `wait_for`, so this looks for one every second, and returns early.
fn Session.wait_for_end(edit self, edit connection: listener.Connection, name: Name) {
  _ = database.state().study(name)
  while not database.state().has_ended(name) and not listener.is_draining() {
    // The client may hold a batch of another study, which can end first.
    @cancel_if_ended(edit connection)
    connection.flush()
    ending = watch_for_end([name, @lease?.name else name])
    if connection.wait_for(ending.key, 1s, () => ending.is_due()) is :peer_closed {
      fail listener.EndReason.closed
    }
  }
}
