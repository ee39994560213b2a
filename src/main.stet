// ADMIN_TOKENS=name:token switch --listen HOST:PORT --admin HOST:PORT [--data DIR]
//
// A call switch for sites whose extensions clash. README.md describes its protocol.
import cli
import net
import system
import tasks
import server/config
import server/listener
import server/saved_state
import ./admin_session
import ./calls
import ./desk_timer
import ./dispatch
import ./loading
import ./phone_session
import ./saved { database }
import ./switchboard { Board }

// There's one way to change the plan, and it begins at an administrator's connection.
claim never uses loading.load except [admin_session.handle_connection]
claim never uses saved.save_plan except [loading.load]
claim never uses switchboard.Switchboard.install except [loading.load, loading.restore]

// A phone is only taken off the switch by its own connection, or by an administrator's.
claim never uses switchboard.Switchboard.leave except [
  phone_session.leave,
  admin_session.disconnect,
]

claim never uses admin_session.disconnect except [admin_session.handle_connection]

// A desk is only rung, or told of a missed call, by the functions that claim what it's shown.
claim never uses calls.Calls.ring_desk except [dispatch.ring]
claim never uses calls.Calls.announce_missed except [dispatch.report_missed]

data Options is cli.Cli {
  listen: net.Address,  // where phones connect
  admin: net.Address,   // where administrators connect
  data: cli.File?,      // the folder that holds the plan (data by default)
}

fn serve_phones(address: net.Address) {
  has_listened = listener.serve(
    address.host,
    address.port,
    phone_session.options,
    port => Console.line("phones on {address.line_with_port(port)}"),
    connection => phone_session.handle_connection(edit connection),
    send_goodbye,
    background: desk_timer.run,
  )
  if not has_listened { tasks.quit(1) }
}

fn serve_admins(address: net.Address, tokens: config.Tokens) {
  has_listened = listener.serve(
    address.host,
    address.port,
    admin_session.options,
    port => Console.line("administrators on {address.line_with_port(port)}"),
    connection => admin_session.handle_connection(edit connection, tokens),
    send_goodbye,
  )
  if not has_listened { tasks.quit(1) }
}

fn send_goodbye(socket: net.Conn, reason: listener.EndReason) {
  match reason {
    :full => _ = Net.write(socket, "ERR full\n")
    :too_long => _ = Net.write(socket, "ERR too_long\n")
    :draining | :idle | :stopped(_) | :closed | :aborted => {}
  }
}

fn main() {
  system.private_file_modes()
  options = cli.read<Options>("switch")
  tokens = config.tokens_from_env("ADMIN_TOKENS")
  data: Path = options.data?.path() else "data"
  with saved_state.Store = database.open_in(data), Board = switchboard.new() {
    loading.restore()
    database.upkeep().run(() => {
      _ = tasks.all(() => serve_phones(options.listen), () => serve_admins(options.admin, tokens))
    })
  }
}
