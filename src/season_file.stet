// The file that a season is stored in.
import io
import ./diary
import ./game { Day, Game }

pub type Refusal = not_a_season | in_use | other_first_day(Day)

pub Refusal is Shown {
  fn text(self) -> LogLine {
    match self {
      :not_a_season => "it can't be read as a season"
      :in_use => "another game has it open"
      :other_first_day(day) => "its season starts on day {day}, which isn't the --day given"
    }
  }
}

// This is one long turn at the log, so other games are locked out until it's dropped.
pub type SeasonFile { log: io.Appender }

// Carries on the season at `path`, or starts one on `asked_day`, or else on `any_day`. If
// `before_creating` fails, no file is made.
pub fn open<E>(
  path: Path,
  asked_day: Day?,
  any_day: Day,
  before_creating: fn() fails E,
) -> (SeasonFile, Game) {
  // The file appears whole, since a kill that left it empty would have it refused from then on.
  // `io.exists` wouldn't do, as it's true of a link to nothing.
  if io.stat(path) is none {
    before_creating()
    io.save_new(path, diary.encode(Game.new(asked_day else any_day, :season)))
  }

  log = io.open_appender(path, wait: 0s) catch io.Error { reason: :busy, .. } {
    fail Refusal.in_use
  }

  trip = season_in(log.file) else fail Refusal.not_a_season
  if asked_day is some(day) and day != trip.first_day() {
    fail Refusal.other_first_day(trip.first_day())
  }

  // The last game may have been killed before it synced a move that you're about to see.
  log.file.sync()
  (SeasonFile { log }, trip)
}

fn season_in(file: io.File) -> Game? {
  // Some other file may be too large to read whole.
  if not diary.has_title(try file.read_exact(0, diary.title.size)) { return none }

  // A power cut can leave a zero in place of a move whose result was never shown.
  bytes = file.read_all()
  diary.decode(bytes.strip_suffix("\0") else bytes)
}

// Stores the move that has just been made. If this fails, the file has the moves before it.
pub fn SeasonFile.store_move(edit self, trip: Game) {
  bytes = diary.encode(trip)

  // This cuts off a power cut's zero, or a move that was stored and then undone by a panic.
  @log.cut_to(bytes.size - 1)
  @log.add(bytes.last_items(1))
  @log.sync()
}
