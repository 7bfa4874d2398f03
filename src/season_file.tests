import file_details
import system { FakeDisk }
import ./game { Kind }
import ./helpers/trips

with Fs, Disk, FileInfo, FileControl = FakeDisk.new()

// One sitting, which counts the moves that were stored.
fn sit(keys: Str, edit stored: Int) {
  var (file, trip) = open("one", none, 1, () => {})
  for key in keys.chars {
    trips.play(edit trip, "{key}")
    file.store_move(trip)
    stored += 1
  }
}

fn stored_game() -> Game {
  open("one", none, 1, () => {}).1
}

fn game_after(keys: Str) -> Game {
  var trip = Game.new(1, :season)
  trips.play(edit trip, keys)
  trip
}

test "a new season starts on the day that's asked for, or else on any, and then keeps it" {
  (asked, first) = each((some(Day(7)), 7), (none, 42))
  expect open("one", asked, 42, () => {}).1.day == first
  expect open("one", none, 99, () => {}).1.day == first
}

test "a new season is in format 2, and one in format 1 stays in it, even with no moves yet" {
  (format, kind) = each((1, Kind.season_without_wariness), (2, Kind.season))
  start = "They Know Your Feints, season format {format}\n1\n"
  if format == 1 { Fs.files["one"] = copy start.bytes }

  var stored = 0
  for keys in ["ww", "a"] { sit(keys, edit stored) }
  expect io.read_text("one") == "{start}wwa" and stored_game().kind == kind
}

test "a power cut at any moment keeps each move that was stored, and the season can go on" {
  keys = "wwaw"
  var stored = 0
  Disk.power_loss_after = each(0..20)
  sit(keys, edit stored) catch _ {}
  Disk.restart(each(0..10))

  found = stored_game().steps.size
  expect stored <= found <= stored + 1
  sit(keys[found..], edit stored)
  expect stored_game() == game_after(keys)
}

test "a move that the disk fails to store isn't in the season" {
  keys = "wwaw"
  var stored = 0
  Fs.failing_changes = [each(0..20)]
  sit(keys, edit stored) catch _ {}
  Fs.failing_changes = []  // The sitting may have ended before that change.
  expect stored_game() == game_after(keys[..stored])
}

test "the zero that a power cut leaves is replaced by the next move" {
  torn = concat([diary.title, "1\nww\0"])
  Fs.files["one"] = torn
  expect stored_game() == game_after("ww") and io.read("one") == torn

  var stored = 0
  sit("a", edit stored)
  expect io.read("one") == concat([diary.title, "1\nwwa"])
}

test "a move that a panic undid is replaced by the next" {
  var (file, _) = open("one", none, 1, () => {})
  file.store_move(game_after("w"))
  file.store_move(game_after("a"))
  expect io.read("one") == diary.encode(game_after("a"))
}

test "a link to nothing is refused, and no empty file is left where it leads" {
  file_details.make_symlink("gone", "one")
  expect stored_game() fails io.Error { reason: :exists, .. }
  expect not io.exists("gone")
}
