// herd --listen HOST:PORT --collars HOST:PORT [--milking HH:MM]...
//
// Collects a dairy herd's collar readings. TOKENS has the farm staff's tokens, COLLAR_KEY has the
// key that the collars sign with, and DATA names the data folder.
import cli
import keys
import net
import system
import tasks
import time
import server/config
import server/listener
import server/saved_state
import server/saved_state_disk
import ./collector
import ./milkings { Schedule }
import ./state { database }
import ./talk

data Options is cli.Cli {
  listen: net.Address,            // where the farmer connects, by TCP
  collars: net.Address,           // where the collars upload, by UDP
  milking: List<time.TimeOfDay>,  // each milking's time (05:00 and 15:00 by default)
}

fn serve_farmers(address: net.Address, tokens: config.Tokens, schedule: Schedule) {
  // Nothing gets around the sign-in, which `handle_connection` does.
  claim never uses saved_state.Store except [talk.handle_connection]

  has_listened = listener.serve(
    address.host,
    address.port,
    talk.options,
    port => Console.line("listening on {address.line_with_port(port)}"),
    connection => talk.handle_connection(edit connection, tokens, schedule),
    talk.send_goodbye,
  )
  if not has_listened { tasks.quit(1) }
}

fn collect(socket: net.Socket, key: keys.Key) {
  collector.serve(socket, key)
  if not tasks.is_canceled() {
    Log.line("the collars' socket failed")
    tasks.quit(1)
  }
}

fn collar_key() -> keys.Key {
  if Keys.get_signing_key("COLLAR_KEY") is some(key) and keys.has_min_size(key, 16) { return key }
  fail config.exit_error(2, "COLLAR_KEY has to be set, and at least 16 bytes long")
}

fn main() {
  system.private_file_modes()  // so that this machine's other users can't read what it saves
  options = cli.read<Options>("herd")
  tokens = config.tokens_from_env("TOKENS")
  key = collar_key()
  schedule = Schedule.of(options.milking) else milkings.twice_a_day
  with saved_state.Store = saved_state_disk.open(database) {
    socket = net.listen_udp(options.collars.host, options.collars.port)
    database.upkeep().run(() => {
      tasks.cancel_when(
        () => serve_farmers(options.listen, tokens, schedule),
        () => collect(socket, key),
      )
    })
  }
}
