// Keeps the book in its file, which other games may share. No other module touches a file.
import bytes
import crc
import io
import ./book { Book, keeps_every_best }
import ./designer { Tune }
import ./takings { Takings }

// The screen stands still while a save waits for another game's, so it can't wait for long.
const longest_wait = 2s

// The game's own folder is made at the first save. A user who has no home has nowhere for one.
pub type Place = file(Path) | own_folder(Path) | nowhere

pub fn Place.path(self) -> Path? {
  match self {
    :file(path) => path
    :own_folder(folder) => some("{folder}/book")
    :nowhere => none
  }
}

// `unsaved` is what this game has yet to get into the file: its new bests, and its last fair.
// `book` is the file as it was last read, with those entered. It's frozen because the game's whole
// state is copied at every beat.
pub type Shelf { place: Place, pub readonly book: Frozen<Book>, unsaved: Book = Book.new() }

// What came of entering a round.
pub data Entry { is_new_best: Bool, is_saved: Bool }

pub data Damaged { path: Text }

pub Damaged is Shown {
  fn text(self) -> LogLine { "{@path}: it's damaged, or isn't a takings book" }
}

pub fn Shelf.open(take place: Place) -> Shelf {
  claim never uses files except [files.read]

  Shelf { book: Frozen.of(read_book(place)), place }
}

pub fn Shelf.has_unsaved_bests(self) -> Bool { not @unsaved.bests.is_empty() }

// Compares a finished round with the book as it stands, and saves it along with any unsaved bests.
// A round that can't be a best comes with no `takings`, and only its fair is recorded.
pub fn Shelf.enter(edit self, seed: u32, tune: Tune, takings: Takings?) -> Entry {
  claim if takings is some(round) {
    @book.best(seed, tune) is some(best) and not round.is_better_than(best)
  } else {
    identical(@unsaved.bests, old @unsaved.bests) or (result.is_saved and @unsaved.bests.is_empty())
  }

  claim if result.is_new_best { takings is some(round) and @book.best(seed, tune) == round }

  // Until a save works, no best is forgotten, and nor is the last fair.
  claim if not result.is_saved {
    keeps_every_best(old @unsaved, @unsaved)
      and @unsaved.last_fair == seed
      and (not result.is_new_best
        or (@has_unsaved_bests() and @unsaved.best(seed, tune) == takings))
  }

  // A book that can't be saved can often still be read.
  known = read_book(@place) catch _ { copy @book.value }
  var additions = copy @unsaved
  _ = record(edit additions, seed, tune, takings)
  Attempt { is_saved, found } = save(@place, additions)

  // What the save found is the latest, since another game may have had its turn in between.
  var standing = found else known
  standing.enter_all(@unsaved)
  is_new_best = record(edit standing, seed, tune, takings)
  @book = Frozen.of(standing)

  if is_saved {
    @unsaved = Book.new()
  } else if is_new_best {
    @unsaved = additions
  } else {
    @unsaved.visit(seed)
  }

  Entry { is_new_best, is_saved }
}

// Returns whether the round became the book's best.
fn record(edit kept: Book, seed: u32, tune: Tune, takings: Takings?) -> Bool {
  if takings is some(round) { return kept.enter(seed, tune, round) }
  kept.visit(seed)
  false
}

// Tries once more to save any unsaved bests, and the last fair with them. This is for leaving, so
// there's no round to compare and no need to bring `book` up to date.
pub fn Shelf.save_bests(edit self) {
  claim identical(@book, old @book)
  claim if (old self).has_unsaved_bests() {
    any save(_, additions) returned attempt {
      additions == old @unsaved and @has_unsaved_bests() == not attempt.is_saved
    }
  } else {
    save never called and not @has_unsaved_bests()
  }

  if @has_unsaved_bests() and save(@place, @unsaved).is_saved { @unsaved = Book.new() }
}

// What came of a save. If it got its turn and could read the file, `found` is what that held.
data Attempt { is_saved: Bool, found: Book? }

fn save(place: Place, additions: Book) -> Attempt {
  claim never uses files except [files.read, io.make_private_folders, io.update]
  claim if result.is_saved { io.update returned _ }

  path = place.path() else return Attempt { is_saved: false, found: none }
  var found: Book? = none

  // A signal that comes as the round ends mustn't cancel its save.
  as_cleanup(() => {
    if place is :own_folder(folder) and not io.exists(folder) { io.make_private_folders(folder) }
    io.update(path, wait: longest_wait, contents => {
      held = book_in(path, contents)
      updated = encode_with(held, additions)
      found = held
      updated
    })
  }) catch _ {
    return Attempt { is_saved: false, found }
  }

  Attempt { is_saved: true, found }
}

fn read_book(place: Place) -> Book {
  path = place.path() else return Book.new()
  contents = some(io.read(path)) catch io.Error { reason: :missing, .. } { none }
  book_in(path, contents)
}

// A missing file, which has no contents, is an empty book.
fn book_in(path: Path, contents: [u8]?) -> Book {
  saved = contents else return Book.new()
  decode(saved) else fail Damaged { path: path.display() }
}

// The file is a checksum of four bytes, and then the book.
fn encode_with(found: Book, additions: Book) -> List<u8> {
  // What's written can be read back, and has lost none of the bests that it replaces.
  claim decode(result) is some(written) and keeps_every_best(found, written)

  var whole = copy found
  whole.enter_all(additions)
  body = bytes.encode(whole)
  concat([crc.crc32(0, body).be_bytes(), body])
}

fn decode(contents: [u8]) -> Book? {
  checksum = try contents.be32(0)
  body = contents[4..]
  if crc.crc32(0, body) != checksum { return none }
  bytes.try_decode<Book>(body)
}
