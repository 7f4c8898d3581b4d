// Saves each week's two pictures, so that a riddle is never left beside another riddle's key.
import io
import ./calendar { Week }
import ./card
import ./key

pub type WouldReplaceBook {}

type Picture { path: Path, svg: Text }

type WeekPictures { riddle: Picture, key: Picture }

pub fn save_pictures(weeks: [Week], folder: Path, book_file: Path?) {
  drawn = weeks.map(week => draw(week, folder))
  io.make_folders(folder)
  if book_file is some(file) and drawn.any(pictures => pictures.would_replace(file)) {
    fail WouldReplaceBook {}
  }

  // Runs take turns, or a week could get one's riddle and another's key. A disk that has no locks
  // is still good for one run at a time.
  _lock: io.Lock? = io.lock("{folder}/") catch io.Error { reason: :unsupported, .. } { none }
  for pictures in drawn { pictures.save() }
}

fn draw(week: Week, folder: Path) -> WeekPictures {
  name = week.name().text()
  WeekPictures {
    riddle: Picture { path: "{folder}/{name}-riddle.svg", svg: card.draw(week) },
    key: Picture { path: "{folder}/{name}-key.svg", svg: key.draw(week) },
  }
}

fn WeekPictures.would_replace(self, file: Path) -> Bool {
  io.is_same_file(@riddle.path, file) or io.is_same_file(@key.path, file)
}

// Both old pictures are gone for good before either new one appears, so whatever stops this leaves
// no old one beside a new one. They're removed once both saves have begun, since that's when a save
// notes its file's permissions, and refuses a folder, a link or a file that mustn't be written.
fn WeekPictures.save(self) {
  // The same command makes them again, so the new ones aren't worth waiting for the disk.
  io.save_with(@key.path, durable: false, add_to_key => {
    io.save_with(@riddle.path, durable: false, add_to_riddle => {
      add_to_riddle(@riddle.svg)
      add_to_key(@key.svg)
      io.remove(@key.path, durable: false)
      io.remove(@riddle.path)  // This syncs the folder, and so both removals.
    })
  })
}
