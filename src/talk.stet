// Handles one connection from the farmer. A change is answered only once it's on disk.
import error
import net
import tasks
import server/auth_throttle
import server/config
import server/listener
import server/rules
import server/saved_state
import server/store
import ./breeding
import ./commands { Change, When }
import ./cows { Tag }
import ./diaries { Diary, diary_hours }
import ./history
import ./hours { Hour }
import ./milkings { Schedule }
import ./records { Record }
import ./refusal { Refusal }
import ./reports
import ./sorting
import ./state { database, State }
import ./vet

const max_line_size = 512
const days_shown = 7
const storage_failed = "error the server's storage failed, so try again\n"

// A follower reads the wall clock this often, since it may be set at any time. Nothing wakes one.
const clock_check_interval = 1m
const never_woken = tasks.Notify.new()

type Session {
  schedule: Schedule,
  is_following: Bool = false,
  last_milking: Moment? = none,  // The last milking that this connection was sent a list for.
}

pub const options: listener.Options = listener.Options { idle_timeout: 10m, shutdown_timeout: 4s }

pub fn handle_connection(
  edit connection: listener.Connection,
  tokens: config.Tokens,
  schedule: Schedule,
) {
  // The store isn't even read until this connection has given a right token, so no reply before
  // that can depend on the herd.
  claim before saved_state.Database.state(_) {
    auth_throttle.verify_token_text(tokens: tokens) returned :valid(_)
  }

  claim before saved_state.Database.change(_, _, _) {
    auth_throttle.verify_token_text(tokens: tokens) returned :valid(_)
  }

  claim never uses saved_state.Store except [
    saved_state.Database.state,
    saved_state.Database.change,
  ]

  if not sign_in(edit connection, tokens) { return }
  var session = Session { schedule }
  loop {
    if session.is_following { session.send_lists_until_line(edit connection) }
    connection.mark_idle()  // A shutdown doesn't wait for a connection that is between requests.
    line = connection.read_line(max_line_size)
    reply = session.respond(line) catch e {
      match e {
        // The client may be speaking another protocol, so its later lines mustn't run as commands.
        Refusal(:not_a_command) => return connection.send(refusal_line(:not_a_command))
        Refusal(reason) => refusal_line(reason)
        error.Error(failure) => {
          Log.line("a command failed: {failure}")
          storage_failed
        }
      }
    }

    connection.send(reply)
  }
}

fn sign_in(edit connection: listener.Connection, tokens: config.Tokens) -> Bool {
  connection.mark_idle()
  line = connection.read_line(max_line_size).utf8_lossy()
  ["token", token] = line.words().list()[..] else {
    connection.send("error begin with `token` and your token\n")
    return false
  }

  outcome = auth_throttle.verify_token_text(connection.socket, token, tokens)
  connection.send(match outcome {
    :valid(name) => "ok hello {name}\n"
    :invalid => "error wrong token\n"
    :try_later => "error too many wrong tokens, so try later\n"
  })

  outcome is :valid(_)
}

fn refusal_line(reason: Refusal) -> Text { "error {reason.message}\n" }

fn Session.respond(edit self, line: [u8]) -> Text {
  // Asking for a report never changes the store.
  claim before saved_state.Database.change(_, _, _) { commands.parse returned :change(_, _) }

  now = Clock.now()
  match commands.parse(line, now) {
    :change(change, when) =>
      database.change(rules.no_caller(), (state, _) => apply(edit state, change, when))
    :show(tag) => store.read_state(database.state(), state => show(state, tag, now))
    :list => store.read_state(database.state(), state => sorting_list(state, now))
    :vet => store.read_state(database.state(), state => vet_list(state, now))
    :follow => {
      @is_following = true
      "ok the next milking is {hours.describe_moment(milkings.next_after(@schedule, now))}\n"
    }
  }
}

// Returns once the next line can be read without waiting.
fn Session.send_lists_until_line(edit self, edit connection: listener.Connection) {
  connection.read_timeout = forever  // A follower may leave a line half typed.
  loop {
    now = Clock.now()
    milking = milkings.next_after(@schedule, now)
    time_left = milking - milkings.notice - now
    if time_left <= 0s and @last_milking != milking { connection.send(@list_for(milking, now)) }

    // The longest line may still have its `\r` and `\n` to come.
    if connection.buffered().has('\n') or connection.buffered_size() > max_line_size + 1 { return }

    connection.mark_idle()
    pause = if time_left > 0s { min(time_left, clock_check_interval) } else { clock_check_interval }
    _ = connection.wait_for_more_input_or(never_woken, pause, () => false)
  }
}

// If the list can't be made, the milking isn't marked as done, so it's tried again.
fn Session.list_for(edit self, milking: Moment, now: Moment) -> Text {
  list = store.read_state(database.state(), state => sorting_list(state, now)) catch failure {
    Log.line("couldn't make a milking's list: {failure}")
    return storage_failed
  }

  @last_milking = milking
  "milking at {hours.describe_moment(milking)}\n{list}"
}

fn sorting_list(state: State, now: Moment) -> Text {
  reports.sorting_list(sorting.assess_herd(herd_diaries(state, now)), now)
}

fn vet_list(state: State, now: Moment) -> Text {
  // It's her stored records that say whether a cow may be carrying a calf.
  claim before reports.vet_list(herd, _) {
    every cow in herd {
      (cow.verdict is :may_be_carrying)
        == breeding.is_recorded_mated_or_in_calf(state.records_of(cow.tag))
    }
  }

  reports.vet_list(vet.assess_herd(herd_diaries(state, now), now), now)
}

fn herd_diaries(state: State, now: Moment) -> List<Diary> {
  claim if succeeds {
    every diary in result { diary.records == state.records_of(diary.tag) }
  }

  end = hours.containing(now)
  state.cows.all().keys().map(tag => state.diary(tag, end - diary_hours, end))
}

fn show(state: State, tag: Tag, now: Moment) -> Text {
  diary = state.diary(tag, hours.midnight_before(now, days_shown - 1), hours.containing(now))
  reports.describe_cow(state.cow(tag), diary)
}

// Returns the reply.
fn apply(edit state: State, change: Change, when: When) -> Text {
  // No command takes an earlier hour from the cow who had it, or gives one to another.
  claim every tag: Tag, hour: Hour {
    if history.ended_by(hour, when.moment) {
      state.collar_on(tag, hour) == (old state).collar_on(tag, hour)
    }
  }

  // Nor does it wipe out a later placing or fitting, of any cow, unless it was told to.
  claim when.may_replace or state.keeps_later(old state, when.moment)
  claim if fails { identical(state, old state) }

  // A record stays with its cow until that very one is struck, and she gets no others.
  claim if succeeds {
    every tag: Tag, record: Record {
      is_entered = change == :record(tag, record.kind) and when.moment == record.moment
      is_struck = change == :strike(tag, record.kind) and when.moment == record.moment
      had = (old state).records_of(tag).has(record)
      state.records_of(tag).has(record) == (is_entered or (had and not is_struck))
    }
  }

  // Any cow can be given a record, and any that she has can be struck.
  claim if change is :record(tag, _) { succeeds == (old state.cows.row(tag) is not none) }
  claim if change is :strike(tag, kind) and old state.cows.row(tag) is not none {
    succeeds == (old state).records_of(tag).has(Record { kind, moment: when.moment })
  }

  When { moment, may_replace } = when
  since = hours.describe_moment(moment)
  match change {
    :place(tag, group) => {
      state.place(tag, group, moment, may_replace)
      "ok {tag} is in {group} from {since}\n"
    }
    :remove(tag) => {
      state.remove(tag, moment, may_replace)
      "ok {tag} is off the farm from {since}\n"
    }
    :fit(collar, tag) => {
      state.fit(collar, tag, moment, may_replace)
      "ok collar {collar} is on {tag} from {since}\n"
    }
    :unfit(collar) => {
      state.unfit(collar, moment, may_replace)
      "ok collar {collar} is off from {since}\n"
    }
    :record(tag, kind) => {
      record = Record { kind, moment }
      state.add_record(tag, record)
      "ok recorded {tag} {reports.describe_record(record)}\n"
    }
    :strike(tag, kind) => {
      record = Record { kind, moment }
      state.strike_record(tag, record)
      "ok struck {tag} {reports.describe_record(record)}\n"
    }
  }
}

pub fn send_goodbye(socket: net.Conn, reason: listener.EndReason) {
  match reason {
    :full => _ = Net.write(socket, "error the server is busy\n")
    :too_long => _ = Net.write(socket, "error that line is too long\n")
    :draining | :idle | :stopped(_) | :closed | :aborted => {}
  }
}
