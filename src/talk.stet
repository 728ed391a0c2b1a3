// Signs a client in, and hands its connection to the code for its role.
import error
import net
import server/auth_throttle
import server/config
import server/listener
import ./planner
import ./protocol { max_line_size }
import ./refusal { Refusal }
import ./setup { Setup }
import ./warehouse

pub const options: listener.Options = listener.Options {
  read_timeout: 60s,
  shutdown_timeout: 4s,
  files_per_connection: 0,
  memory_per_connection: 1 << 20,
}

pub fn handle_connection(edit connection: listener.Connection, setup: Setup) {
  sign_in_and_serve(edit connection, setup) catch e {
    match e {
      listener.EndReason(reason) => fail reason
      Refusal(refusal) => connection.send("ERR {refusal.name}\n")
      error.Error(failure) => {
        Log.line("the store failed: {failure}")
        connection.send("ERR down\n")
      }
    }
  }
}

fn sign_in_and_serve(edit connection: listener.Connection, setup: Setup) {
  connection.mark_idle()
  line = connection.read_line(max_line_size)
  token = protocol.parse_hello(line) else fail Refusal.bad_request
  if owner_of(connection, token, setup.planners) is some(name) {
    connection.send("OK planner {name}\n")
    return planner.serve(edit connection, setup, name)
  }

  name = owner_of(connection, token, setup.warehouses) else fail Refusal.bad_token
  connection.send("OK warehouse {name}\n")
  connection.flush()
  number = setup.links.numbers()[name]
  warehouse.serve(edit connection, number, setup.links.warehouses[number].name)
}

fn owner_of(connection: listener.Connection, token: Str, tokens: config.Tokens) -> Text? {
  match auth_throttle.verify_token_text(connection.socket, token, tokens) {
    :valid(name) => name
    :invalid => none
    :try_later => fail Refusal.try_later
  }
}

pub fn send_goodbye(socket: net.Conn, reason: listener.EndReason) {
  match reason {
    :full => _ = Net.write(socket, "ERR try_later\n")
    :too_long => _ = Net.write(socket, "ERR bad_request\n")
    :draining | :idle | :stopped(_) | :closed | :aborted => {}
  }
}
