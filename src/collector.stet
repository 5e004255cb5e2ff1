// Takes the collars' uploads over UDP. A collar sends its hours again until it gets a receipt, so
// whatever goes wrong here, the answer is silence.
import keys
import net
import tasks
import server/rules
import server/saved_state
import ./datagrams
import ./state { database }

const max_uploads_at_once = 256

data Datagram { sender: net.Peer, bytes: List<u8> }

// Returns when it's canceled, or if the socket fails.
pub fn serve(socket: net.Socket, key: keys.Key) {
  claim never uses saved_state.Store except [handle]

  tasks.workers<Datagram>(
    max_tasks: max_uploads_at_once,
    limits: tasks.request_limits,
    () => next_datagram(socket),
    datagram => handle(socket, key, datagram) catch e { Log.line("an upload failed: {e}") },
  )
}

fn next_datagram(socket: net.Socket) -> tasks.Next<Datagram> {
  var bytes = List<u8>()
  match Udp.receive(socket, edit bytes, datagrams.max_upload_size) {
    :ok(_, sender) => :ok(Datagram { sender, bytes })
    :refused | :timed_out => :not_yet
    :closed | :canceled | :malformed => :done
  }
}

fn handle(socket: net.Socket, key: keys.Key, datagram: Datagram) {
  claim before saved_state.Database.change(_, _, _) { keys.verify returned some(_) }
  claim before Udp.reply(_, _, _) { saved_state.Database.change returned _ }

  // What's saved is read from the very bytes that the farm's key signed.
  claim before datagrams.parse_upload(body) { keys.verify(key, body, _) returned some(_) }
  claim never uses saved_state.Store except [saved_state.Database.change]

  signed = datagrams.split(datagram.bytes) else return
  if keys.verify(key, signed.body, signed.signature) is none { return }
  upload = datagrams.parse_upload(signed.body)
    else return Log.line("dropped a signed datagram that isn't an upload")

  outcomes = database.change(rules.no_caller(), (state, tx) => state.take_upload(upload, tx.now))
  if outcomes.first_where(outcome => outcome is not :saved) is some(fault) {
    Log.line("collar {upload.collar} sent an hour that wasn't saved: {fault.name}")
  }

  body = datagrams.receipt_body(signed, outcomes)
  :ok(signature) = Keys.sign(key, body) else return Log.line("couldn't sign a receipt")
  _ = Udp.reply(socket, datagram.sender, body + signature)
}
