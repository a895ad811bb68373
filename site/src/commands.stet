// The keyboard's shortcuts.
import widgets/shortcuts { Command }
import ./lab { chamber_count }
import ./session

pub type Action = play_or_pause | skip_an_hour | next_chamber | open_door | criteria | help

pub const all: List<Command<Action>> = [
  Command { id: Action.play_or_pause, label: "Run or pause", keys: "p" },
  Command { id: Action.skip_an_hour, label: "Skip an hour", keys: "h" },
  Command { id: Action.next_chamber, label: "Next chamber", keys: "n" },
  Command { id: Action.open_door, label: "Open the door", keys: "d" },
  Command { id: Action.criteria, label: "Criteria", keys: "c" },
  Command { id: Action.help, label: "How it works", keys: "?" },
]

pub fn run(command: Action) {
  match command {
    :play_or_pause => session.play_or_pause()
    :skip_an_hour => session.skip_an_hour()
    :next_chamber => select_next_chamber()
    :open_door => session.upset(:open_door)
    :criteria => session.open(:criteria)
    :help => session.open(:help)
  }
}

fn select_next_chamber() {
  next = match session.selected {
    :job(index) => (session.current.jobs[index].chamber + 1) % chamber_count
    :log(_) => 0
  }

  if session.current.chambers[next].job is some(job) { session.select(:job(job)) }
}
