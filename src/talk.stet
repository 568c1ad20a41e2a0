// Handles one call. Nothing is sent to the tablet until it's safely on disk.
import error
import net
import server/listener
import ./protocol { Opened, Request }
import ./refusal { Refusal }
import ./state
import ./survey { Survey }
import ./sweep

pub const options: listener.Options = listener.Options {
  idle_timeout: 6h,  // A tablet is silent while its drone flies.
  request_read_timeout: 1m,
  shutdown_timeout: 4s,
}

pub fn handle_connection(edit connection: listener.Connection) {
  loop {
    connection.mark_idle()
    line = connection.read_line(protocol.max_line_size)

    // A bad line ends the call, since the client may be speaking some other protocol.
    request = protocol.parse(line) catch e {
      return connection.send(protocol.problem("bad_request", e.public_message()).line())
    }

    reply = respond(request) catch e {
      match e {
        Refusal(reason) => protocol.refused(reason)
        error.Error(failure) => {
          Log.line("can't save a change: {failure}")
          return connection.send(protocol.problem("down", "the server can't save just now").line())
        }
      }
    }

    connection.send(reply.line())
  }
}

fn respond(request: Request) -> protocol.Event {
  match request {
    :plan(plan) => {
      plan.site.check()
      strips = sweep.strips(plan.site, 90.0, F64.infinity()) else fail Refusal.too_many_strips
      id = state.add(Survey(plan.site, 90, strips, plan.battery_seconds))
      :survey(Opened { id, bearing_degrees: 90, strips })
    }
  }
}

pub fn send_goodbye(socket: net.Conn, reason: listener.EndReason) {
  problem = match reason {
    :full => protocol.problem("busy", "the server has no room for this call")
    :too_long => protocol.problem("bad_request", "the line is too long")
    :draining | :idle | :stopped(_) | :closed | :aborted => return
  }

  _ = Net.write(socket, problem.line())
}
