// herd --listen HOST:PORT
//
// Keeps track of a dairy herd. TOKENS has the farm staff's tokens, and DATA names the data folder.
import cli
import net
import system
import tasks
import server/config
import server/listener
import server/saved_state
import ./state { database }
import ./talk

data Options is cli.Cli {
  listen: net.Address,  // where the farmer connects, by TCP
}

fn serve_farmers(address: net.Address, tokens: config.Tokens) {
  has_listened = listener.serve(
    address.host,
    address.port,
    talk.options,
    port => Console.line("listening on {address.line_with_port(port)}"),
    connection => talk.handle_connection(edit connection, tokens),
    talk.send_goodbye,
  )
  if not has_listened { tasks.quit(1) }
}

fn main() {
  system.private_file_modes()  // so that this machine's other users can't read what it saves
  options = cli.read<Options>("herd")
  tokens = config.tokens_from_env("TOKENS")
  with saved_state.Store = database.open() {
    database.upkeep().run(() => serve_farmers(options.listen, tokens))
  }
}
