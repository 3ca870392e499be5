import ./samples { lost_round, won_round }

test "more fares is better, then more time to spare" {
  var book = Book.new()
  rising = [lost_round(), won_round(300), won_round(301)]
  for round in rising { expect book.enter(4, :galop, round) }
  for round in rising { expect not book.enter(4, :galop, round) }
  expect book.best(4, :galop) == won_round(301)
  expect book.best(4, :waves) is none and book.best(5, :galop) is none
}

test "a tie keeps the older round" {
  (older, newer) = (won_round(asked_at: 0), won_round(asked_at: 9))
  var book = Book.new(), other = Book.new()
  expect older != newer and book.enter(4, :galop, older) and other.enter(4, :galop, newer)
  expect not book.enter(4, :galop, newer)
  book.enter_all(other)
  expect book.best(4, :galop) == older
}

test "the last fair is that of the last round, best or not" {
  var book = Book.new()
  expect book.enter(4, :galop, won_round()) and book.enter(9, :galop, won_round())
  expect not book.enter(4, :galop, lost_round()) and book.last_fair == 4
}

test "turning the pages visits every fair in order, and stops at the ends" (
  seeds: List<u32>,
  present: u32,
) {
  var book = Book.new()
  round = lost_round()
  for index, seed in seeds { _ = book.enter(seed, Tune.all[index % 6], round) }
  fairs = Set.of(seeds + [present]).keys().sorted()
  for index, seed in fairs {
    expect book.fair_beside(seed, :lower, present) == fairs.get(index - 1)
    expect book.fair_beside(seed, :higher, present) == fairs.get(index + 1)
  }
}
