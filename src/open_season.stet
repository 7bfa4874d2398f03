// How the view stores each move of a season. It runs as a task, so it reaches the season's file
// through a port.
import ./game { Game }
import ./season_file { SeasonFile }

// A port's methods can't wait for the disk, so the file is taken out for each move.
pub shared port OpenSeason = Drawer { take_out, put_back }

pub data Drawer { file: SeasonFile? }

fn Drawer.take_out(edit self) -> SeasonFile? { @file.take() }

fn Drawer.put_back(edit self, take file: SeasonFile) { @file = file }

pub fn store_move(game: Game) {
  var file = OpenSeason.take_out() else panic("the game ends at the first move that isn't stored")
  file.store_move(game)
  OpenSeason.put_back(file)
}
