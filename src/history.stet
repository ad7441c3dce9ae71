// What a log says has happened: its refusals, and each launch paired with its ending.
import file_details
import json
import ./audit { Ended, Record, RunId, Submission }
import ./display

// `heading` says when the request was made, and by whom.
pub type Entry =
  | refusal(heading: Text, clause: Text, words: Text)
  | launch(Run)
  | stray_ending(Ended)  // Its launch may be in an older file, if the log was rotated.
  | damaged(line_number: Int)

pub data Run { heading: Text, id: RunId, command: Text, state: State = :unfinished }
pub type State = unfinished | running | ended(Ended)

pub type History {
  pub readonly entries: List<Entry> = [],
  unpaired: Map<RunId, Size> = Map(),  // the position of each launch that has no ending yet
  line_count: Int = 0,
  // Each line's record, or none if it's damaged, and the position of the entry that shows it.
  records: ProofOnly<List<Record?>> = proof_only([]),
  shown_at: ProofOnly<List<Size>> = proof_only([]),
}
  claim @line_count == @records.size and @shown_at.size == @records.size

  // Each launch, refusal and damaged line has an entry of its own, in the log's order.
  claim every at in 0..@records.size {
    @shown_at[at] < @entries.size and shows(@entries[@shown_at[at]], @records[at])
  }
  claim every later in 0..@records.size {
    every at in 0..later {
      @records[later] is some(:ending(_)) or @shown_at[at] < @shown_at[later]
    }
  }

  // A launch is shown with the next record that has its id, if that's an ending, and with no other.
  claim every at in 0..@records.size {
    if @entries[@shown_at[at]] is :launch(run) and @records[at] is some(:launch(_)) {
      match next_about(run.id, @records, at) {
        some(:ending(ended)) => run.state == :ended(ended)
        else => run.state is :unfinished | :running
      }
    }
  }

  // `unpaired` has just the launches that no later record is about.
  claim every at in 0..@records.size {
    if @records[at] is some(:launch(launch)) {
      (@unpaired.get(launch.id) == @shown_at[at]) == (next_about(launch.id, @records, at) is none)
    }
  }
  claim every id, position in @unpaired {
    @entries.get(position) is some(:launch(run)) and run.id == id
  }

spec fn shows(entry: Entry, record: Record?) -> Bool {
  match record {
    none => entry is :damaged(_)
    some(:refusal(refused)) => entry is :refusal(heading, clause, words)
      and heading == heading_of(refused.time, refused.request)
      and clause == refused.clause
      and words == display.command_line(refused.request.words)
    some(:launch(launch)) => entry is :launch(run)
      and run.id == launch.id
      and run.heading == heading_of(launch.time, launch.request)
      and run.command == display.command_line(launch.command)
    some(:ending(ended)) =>
      entry == :stray_ending(ended) or (entry is :launch(run) and run.id == ended.id)
  }
}

// The first launch or ending with this id that comes after the line `at`.
spec fn next_about(id: RunId, records: [Record?], at: Int) -> Record? {
  if at < 0 or at + 1 >= records.size { return none }
  if next_about(id, records[..records.size - 1], at) is some(earlier) { return earlier }
  match records[records.size - 1] {
    some(:launch(launch)) if launch.id == id => :launch(launch)
    some(:ending(ended)) if ended.id == id => :ending(ended)
    else => none
  }
}

pub fn load(path: Path) -> History {
  // A launch with no ending is marked unfinished, unless its wrapper was found alive.
  claim if succeeds { running_ones_were_alive(result.entries) }

  log = file_details.open_regular_file(path)
  var history = History {}
  audit.read_and_lock(log, line => {
    invariant none_is_running(history.entries)

    history.add(line)
  })

  for id in history.unpaired.keys() {
    invariant running_ones_were_alive(history.entries)

    if audit.is_running(log, id) { history.mark_running(id) }
  }

  history
}

spec fn none_is_running(entries: [Entry]) -> Bool {
  every entry in entries { entry is not :launch(Run { state: :running, .. }) }
}

spec fn running_ones_were_alive(entries: [Entry]) -> Bool {
  every entry in entries {
    if entry is :launch(run) and run.state is :running { audit.is_running(_, run.id) returned true }
  }
}

fn History.add(edit self, line: [u8]) {
  // Whatever audit.append wrote is read as that record, with or without spaces after it.
  claim every record: Record {
    if json.spells(line, record)
        or (line.first() == '{' and line.utf8() is not none and json.means(line, record)) {
      @records == old @records + [record]
    }
  }

  @line_count += 1
  record: Record? = json.decode<Record>(line) catch _ { none }
  @records = proof_only(@records + [record])
  if record is some(:ending(ended)) and @unpaired.swap_remove(ended.id) is some(position) {
    @shown_at = proof_only(@shown_at + [position])
    return @entries[position].set_state(:ended(ended))
  }

  @shown_at = proof_only(@shown_at + [@entries.size])
  if record is some(:launch(launch)) { @unpaired[launch.id] = @entries.size }
  @entries.push(match record {
    none => :damaged(@line_count)
    some(:refusal(refused)) => {
      words = display.command_line(refused.request.words)
      :refusal(heading_of(refused.time, refused.request), refused.clause, words)
    }
    some(:launch(launch)) => :launch(Run {
      heading: heading_of(launch.time, launch.request),
      id: launch.id,
      command: display.command_line(launch.command),
    })
    some(:ending(ended)) => :stray_ending(ended)
  })
}

fn History.mark_running(edit self, id: RunId) {
  position = @unpaired.get(id) else panic("only an unpaired launch can be running")
  @entries[position].set_state(:running)
}

fn Entry.set_state(edit self, take state: State) {
  if edit self is :launch(run) { run.state = state } else { panic("only a launch can be unpaired") }
}

fn heading_of(time: Moment, request: Submission) -> Text {
  sudo = if request.sudo_user is some(user) { " (sudo from {user})" } else { "" }
  "{time} user {request.user}{sudo}"
}

pub fn Entry.needs_attention(self) -> Bool {
  match self {
    :refusal(_, _, _) => false
    :launch(run) => run.state is :unfinished
    :stray_ending(_) | :damaged(_) => true
  }
}

pub fn Entry.line(self) -> Text {
  match self {
    :refusal(heading, clause, words) =>
      "{heading} refused by clause {display.quote(clause)}: {words}"
    :launch(run) => "{run.heading} run {run.id} {run.state.description()}: {run.command}"
    :stray_ending(ended) => "NO LAUNCH for run {ended.id}, which {State.ended(ended).description()}"
    :damaged(line_number) => "DAMAGED record on line {line_number}"
  }
}

fn State.description(self) -> Text {
  match self {
    :unfinished => "is UNFINISHED"
    :running => "is running"
    :ended(ended) => "{ended.ending.description()} at {ended.time}"
  }
}
