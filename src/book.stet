// The takings book: the player's best round at each tune of each fair.
import bytes { Bytes }
import ./designer { Tune }
import ./takings { Takings }

// `last_fair` is that of the last finished round, best or not.
pub type Book {
  pub readonly bests: Map<(u32, Tune), Takings> = Map(),
  pub readonly last_fair: u32? = none,
}
  // This holds for whatever is done to a book, including by methods that are added later.
  claim every pub method { keeps_every_best(old self, self) }

pub Book is Bytes { is_saved = true }

// Whether each best of `before` is still in `after`, unless a better round has taken its place.
pub spec fn keeps_every_best(before: Book, after: Book) -> Bool {
  every key, best in before.bests {
    after.bests.get(key) is some(now)
      and (now == best or (now.fares, now.spare_beats) > (best.fares, best.spare_beats))
  }
}

pub fn Book.new() -> Book { Book {} }

pub fn Book.best(self, seed: u32, tune: Tune) -> read Takings? { @bests.get((seed, tune)) }

// Returns whether the round became the best.
pub fn Book.enter(edit self, seed: u32, tune: Tune, round: Takings) -> Bool {
  // A first round is a best, and a tie keeps the older one.
  claim result == ((old self).best(seed, tune) is not some(best) or round.is_better_than(best))
  claim @best(seed, tune) == if result { some(round) } else { (old self).best(seed, tune) }
  claim every other: (u32, Tune) {
    other == (seed, tune) or @bests.get(other) == (old @bests).get(other)
  }

  claim @last_fair == seed

  @last_fair = seed
  if @best(seed, tune) is some(best) and not round.is_better_than(best) { return false }
  @bests[(seed, tune)] = round
  true
}

// Records the fair of a round that can't be a best.
pub fn Book.visit(edit self, seed: u32) {
  claim identical(self, Book { ..old self, last_fair: seed })

  @last_fair = seed
}

// Enters each of a later book's bests, and takes its last fair.
pub fn Book.enter_all(edit self, other: Book) {
  claim every key, best in other.bests {
    @bests.get(key) is some(now) and not best.is_better_than(now)
  }

  claim every key, best in @bests {
    (old @bests).get(key) == best or other.bests.get(key) == best
  }

  for (seed, tune), best in other.bests { _ = @enter(seed, tune, best) }
  @last_fair = other.last_fair else @last_fair
}

pub type Turn = lower | higher

// The nearest fair on that side of `shown`, among the book's fairs and the present one.
pub fn Book.fair_beside(self, shown: u32, turn: Turn, present: u32) -> u32? {
  fairs = @bests.map((key, _) => key.0) + [present]
  match turn {
    :lower => fairs.filter(seed => seed < shown).max()
    :higher => fairs.filter(seed => seed > shown).min()
  }
}

// A fair's bests, added up. There's only time to spare once every tune is won.
pub data Evening { fares: Int, spare_beats: Int? }

pub fn Book.evening(self, seed: u32) -> Evening {
  bests = Tune.all.filter_map(tune => copy @best(seed, tune))
  is_won = @first_tune_to_win(seed) is none
  Evening {
    fares: bests.sum(best => best.fares),
    spare_beats: if is_won { bests.sum(best => best.spare_beats) } else { none },
  }
}

spec fn has_won(book: Book, seed: u32, tune: Tune) -> Bool {
  book.bests.get((seed, tune)) is some(best) and best.fares == best.riders
}

pub fn Book.first_tune_to_win(self, seed: u32) -> Tune? {
  claim if result is some(first) { not has_won(self, seed, first) }
  claim every tune in Tune.all {
    has_won(self, seed, tune) or (result is some(first) and Int(first) <= Int(tune))
  }

  Tune.all.first_where(tune => not (@best(seed, tune) is some(best) and best.is_won()))
}

// Where the player left off, unless they've won every tune there.
pub fn Book.level_to_resume(self) -> (u32, Tune)? {
  seed = try @last_fair
  (seed, try @first_tune_to_win(seed))
}
