// switch --listen HOST:PORT
//
// A call switch for sites whose extensions clash. README.md describes its protocol.
import cli
import net
import tasks
import server/listener
import ./phone_session
import ./switchboard { Board }

data Options is cli.Cli {
  listen: net.Address,  // where phones connect
}

fn serve_phones(address: net.Address) {
  has_listened = listener.serve(
    address.host,
    address.port,
    phone_session.options,
    port => Console.line("phones on {address.line_with_port(port)}"),
    connection => phone_session.handle_connection(edit connection),
    phone_session.send_goodbye,
  )
  if not has_listened { tasks.quit(1) }
}

fn main() {
  options = cli.read<Options>("switch")
  with Board = switchboard.new() { serve_phones(options.listen) }
}
