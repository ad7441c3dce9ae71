// What a log says has happened: its refusals, and each launch paired with its ending.
import file_details
import json
import ./audit { Ended, Record, RunId, Submission }
import ./display

// `heading` says when the request was made, and by whom.
pub type Entry =
  | refusal(heading: Text, clause: Text, words: Text)
  | launch(Run)
  | stray_ending(Ended)  // Its launch may be in an older file, if the log was rotated.
  | damaged(line_number: Int)

pub data Run { heading: Text, id: RunId, command: Text, state: State = :unfinished }
pub type State = unfinished | running | ended(Ended)

pub type History {
  pub readonly entries: List<Entry> = [],
  unpaired: Map<RunId, Size> = Map(),  // the position of each launch that has no ending yet
  line_count: Int = 0,
}

pub fn load(path: Path) -> History {
  log = file_details.open_regular_file(path)
  var history = History {}
  audit.read_and_lock(log, line => history.add(line))
  for id, position in copy history.unpaired {
    if audit.is_running(log, id) { history.set_state(position, :running) }
  }

  history
}

fn History.add(edit self, line: [u8]) {
  @line_count += 1
  record = json.decode<Record>(line) catch _ { return @entries.push(:damaged(@line_count)) }
  match record {
    :refusal(refused) => {
      words = display.command_line(refused.request.words)
      @entries.push(:refusal(heading_of(refused.time, refused.request), refused.clause, words))
    }
    :launch(launch) => {
      heading = heading_of(launch.time, launch.request)
      @unpaired[launch.id] = @entries.size
      @entries.push(:launch(Run {
        heading,
        id: launch.id,
        command: display.command_line(launch.command),
      }))
    }
    :ending(ended) => {
      position = @unpaired.swap_remove(ended.id) else return @entries.push(:stray_ending(ended))
      @set_state(position, :ended(ended))
    }
  }
}

fn History.set_state(edit self, position: Size, take state: State) {
  if edit @entries[position] is :launch(run) {
    run.state = state
  } else {
    panic("only a launch can be unpaired")
  }
}

fn heading_of(time: Moment, request: Submission) -> Text {
  sudo = if request.sudo_user is some(user) { " (sudo from {user})" } else { "" }
  "{time} user {request.user}{sudo}"
}

pub fn Entry.needs_attention(self) -> Bool {
  match self {
    :refusal(_, _, _) => false
    :launch(run) => run.state is :unfinished
    :stray_ending(_) | :damaged(_) => true
  }
}

pub fn Entry.line(self) -> Text {
  match self {
    :refusal(heading, clause, words) =>
      "{heading} refused by clause {display.quote(clause)}: {words}"
    :launch(run) => "{run.heading} run {run.id} {run.state.description()}: {run.command}"
    :stray_ending(ended) => "NO LAUNCH for run {ended.id}, which {State.ended(ended).description()}"
    :damaged(line_number) => "DAMAGED record on line {line_number}"
  }
}

fn State.description(self) -> Text {
  match self {
    :unfinished => "is UNFINISHED"
    :running => "is running"
    :ended(ended) => "{ended.ending.description()} at {ended.time}"
  }
}
