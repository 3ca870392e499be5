// The state of the game, and what the player can do to it. This module knows nothing about the
// screen.
import ./book { Turn }
import ./designer { Tune }
import ./fair { Way }
import ./round { Round, is_on_route }
import ./shelf { Entry, Shelf }
import ./takings { Takings }

// Whose round the player can watch: the level's own route, or their best.
pub type Hand = old_hand | your_best

// The round that's being watched, as far as it has got.
pub data Watching { hand: Hand, round: Round }

// A round begins paused, so that the player can look the fair over. A pause holds what they're
// `watching` too. `entry` is what came of entering the finished round in the book, and `page` is
// the fair that the book is open at. `is_just_taken_over` lasts until the player first lets the
// round go on. A round `is_helped` if the old hand played any beat of it.
pub type App {
  pub readonly seed: u32,
  pub readonly tune: Tune,
  pub readonly round: Round,
  pub readonly is_helped: Bool = false,
  pub readonly is_paused: Bool = true,
  pub readonly is_just_taken_over: Bool = false,
  pub readonly watching: Watching? = none,
  pub readonly shelf: Shelf,
  pub readonly entry: Entry? = none,
  pub readonly page: u32? = none,
}
  // The level is always the one that the fair's and the tune's numbers give.
  claim @round.level == designer.design(@seed, @tune)

  // Watching only comes after the player's round, and shows the same level.
  claim if @watching is some(watched) { @round.is_over() and watched.round.level == @round.level }

  // The old hand wins that level.
  claim if @watching is some(watched) and watched.hand is :old_hand {
    is_on_route(watched.round) and (watched.round.has_every_fare() or not watched.round.is_over())
  }

  claim if @is_just_taken_over { @is_paused and not @round.is_over() }

  // Once a round has been entered, there's a best to watch. Only a helped round can leave none, if
  // the book was deleted meanwhile.
  claim if @entry is not none {
    @round.is_over() and (@is_helped or @shelf.book.best(@seed, @tune) is not none)
  }

  claim if @watching is some(watched) and watched.hand is :your_best {
    @shelf.book.best(@seed, @tune) is not none
  }

  // A finished round, and so its report, is kept until the player asks for another.
  claim every pub method except [retry, take_over, next_tune, choose_tune] {
    if (old @round).is_over() { identical(@round, old @round) and @entry == old @entry }
  }

  // Help is never forgotten while its round lasts.
  claim every pub method except [retry, take_over, next_tune, choose_tune] {
    @is_helped == old @is_helped
  }

  // The book changes only as the player's own round ends.
  claim every pub method except [tick] { identical(@shelf.book, old @shelf.book) }
  claim every pub method except [tick, save_bests] { identical(@shelf, old @shelf) }

  claim every pub method except [next_tune, choose_tune] {
    @seed == old @seed and @tune == old @tune
  }

// Whether this tune of this fair is waiting to begin, with nobody paid and no time lost.
spec fn is_ready(app: App, seed: u32, tune: Tune) -> Bool {
  round = app.round
  (app.seed, app.tune) == (seed, tune)
    and not app.is_helped
    and app.is_paused
    and not app.is_just_taken_over
    and app.watching is none
    and app.entry is none
    and app.page is none
    and (round.beat, round.spot) == (0, round.level.start)
    and round.lean is none
    and round.paid_at.all(beat => beat is none)
    and round.waits.lost.is_empty()
    and round.waits.idle == 0
}

pub fn App.new(seed: u32, tune: Tune, take kept: Shelf) -> App {
  claim is_ready(result, seed, tune) and identical(result.shelf, kept)

  App { seed, tune, round: Round.new(designer.design(seed, tune)), shelf: kept }
}

pub fn App.tick(edit self) {
  // A pause holds the round, and nothing else does.
  claim @is_paused == old @is_paused
  claim if @is_paused { identical(@round, old @round) }
  claim if not @is_paused and not (old @round).is_over() {
    @round.beat == old @round.beat + 1
      and @round.spot == @round.level.fair.next_spot(old @round.spot, old @round.lean)
      and @round.leans == old @round.leans + [old @round.lean]
  }

  // The player's lean is kept until its step, and is good for only the one.
  claim @round.lean == if @round.spot.ring == old @round.spot.ring { old @round.lean } else { none }
  claim if @round.lean is not none {
    @round.leaned == old @round.leaned + @round.beat - old @round.beat
  }

  // A watched round plays on to the end, except in a pause.
  claim if old @watching is some(before) {
    is_still = @is_paused or before.round.is_over()
    @watching is some(watched)
      and watched.hand == before.hand
      and if is_still {
        identical(watched, before)
      } else {
        watched.round.beat == before.round.beat + 1
      }
  } else {
    @watching is none
  }

  // The player's round is entered on the beat that ends it, and nothing else ever is. A best is the
  // player's own from start to end, so the book is told no more of a helped round than its fair.
  claim if not @round.is_over() or (old @round).is_over() {
    Shelf.enter never called and identical(@shelf, old @shelf)
  } else {
    Shelf.enter.calls.size == 1
      and any Shelf.enter(_, seed, tune, entered) returned entry {
        (seed, tune) == (@seed, @tune)
          and @entry == entry
          and if @is_helped {
            entered is none and not entry.is_new_best
          } else {
            entered == Takings.of(@round)
          }
      }
  }

  if @is_paused { return }
  if @watching is none { @play_own_beat() } else { @play_watched_beat() }
}

fn App.play_own_beat(edit self) {
  proved require not @is_paused and @watching is none

  if @round.is_over() { return }
  @round.tick()
  if @round.is_over() { @enter_round() }
}

// A helped round can't be a best, so the shelf isn't given its takings.
fn App.enter_round(edit self) {
  proved require @round.is_over() and @watching is none

  takings = if @is_helped { none } else { some(Takings.of(@round)) }
  @entry = @shelf.enter(@seed, @tune, takings)
}

fn App.play_watched_beat(edit self) {
  edit watched = @watching else return
  match watched.hand {
    :old_hand => watched.round.follow_route()
    :your_best => {
      best = @shelf.book.best(@seed, @tune) else panic("a best is only watched if there is one")
      best.replay_beat(edit watched.round)
    }
  }
}

// For when the player leaves. A round that they haven't finished isn't entered.
pub fn App.save_bests(edit self) {
  claim identical(self, App { ..old self, shelf: @shelf })

  @shelf.save_bests()
}

// The player's best at this level.
pub fn App.best(self) -> read Takings? { @shelf.book.best(@seed, @tune) }

// Whether it's only the old hand's help that kept the round from being the best.
pub fn App.is_denied_best(self) -> Bool {
  @is_helped
    and @round.is_over()
    and (@best() is not some(best) or Takings.of(@round).is_better_than(best))
}

// The round that's on the screen.
pub fn App.shown(self) -> read Round {
  if @watching is some(watched) { watched.round } else { @round }
}

// Starts watching this hand, or stops watching either. Nothing can be watched until the player has
// had their go, so that the route isn't given away.
pub fn App.toggle_watching(edit self, hand: Hand) {
  claim identical(self, App { ..old self, watching: @watching, is_paused: @is_paused })
  claim (@watching is not none)
    == (@round.is_over() and old @watching is none and (hand is :old_hand or @best() is not none))
  claim if @watching is some(watched) {
    watched.hand == hand and watched.round.beat == 0 and watched.round.fares() == 0
  }

  // Every watching starts running, and no other pause is ended.
  claim @is_paused == (old @is_paused and @watching is none)

  if @round.is_over() and @watching is none and (hand is :old_hand or @best() is not none) {
    @watching = Watching { hand, round: Round.new(@round.level) }
    @is_paused = false
  } else {
    @watching = none
  }
}

pub fn App.can_take_over(self) -> Bool {
  @page is none and @watching is some(watched) and not watched.round.is_over()
}

// Makes the round that's being watched the player's own.
pub fn App.take_over(edit self) {
  // Nobody moves, nobody pays, no time is added or used, and the lean and the waits stand.
  claim identical(@shown(), (old self).shown())

  claim if old @page is none and old @watching is some(watched) and not watched.round.is_over() {
    identical(@round, watched.round)
      and @is_paused
      and @is_just_taken_over
      and @watching is none
      and @entry is none
      and @page is none
      and @is_helped == (watched.hand is :old_hand and not @round.leans.is_empty())
  } else {
    identical(self, old self)
  }

  if not @can_take_over() { return }
  watched = @watching.take() else panic("there's a round to take over")
  @is_helped = watched.hand is :old_hand and watched.round.beat > 0
  @round = watched.round
  @is_paused = true
  @is_just_taken_over = true
  @entry = none
}

// Steering also ends a pause. That's all that it does to the old hand or a watched best.
pub fn App.steer(edit self, way: Way?) {
  claim not @is_paused and identical(@watching, old @watching)
  claim @round.beat == old @round.beat and @round.spot == old @round.spot
  claim @round.leans == old @round.leans
  claim @round.paid_at == old @round.paid_at and identical(@round.waits, old @round.waits)
  claim if not @round.is_over() {
    has_ring = way is some(wanted) and @round.spot.ring.neighbor(wanted) is not none
    @round.lean == if has_ring { way } else { none }
  }

  claim @round.leaned == if @round.lean == old @round.lean { old @round.leaned } else { 0 }

  @round.lean_toward(way)
  @set_paused(false)
}

pub fn App.set_paused(edit self, is_paused: Bool) {
  claim identical(self, App { ..old self, is_paused, is_just_taken_over: @is_just_taken_over })
  claim @is_just_taken_over == (old @is_just_taken_over and is_paused)

  @is_paused = is_paused
  if not is_paused { @is_just_taken_over = false }
}

pub fn App.retry(edit self) {
  claim @round.level == old @round.level and is_ready(self, old @seed, old @tune)

  // This is `App.new`, without the time that it takes to design the level again.
  self = App { seed: @seed, tune: @tune, round: Round.new(@round.level), shelf: @shelf }
}

// Goes on once the round is over. After the last tune, the program begins again at the next fair.
pub fn App.next_tune(edit self) {
  claim if not (old @round).is_over() {
    identical(self, old self)
  } else if Int(old @tune) < 5 {
    Int(@tune) == Int(old @tune) + 1 and is_ready(self, old @seed, @tune)
  } else {
    is_ready(self, old @seed +% 1, :daisy_bell)
  }

  if not @round.is_over() { return }
  self = match Tune.all.get(Int(@tune) + 1) {
    some(next) => App.new(@seed, next, @shelf)
    none => App.new(@seed +% 1, Tune.all[0], @shelf)
  }
}

pub fn App.open_book(edit self) {
  claim identical(self, App { ..old self, page: @seed, is_paused: true })

  @page = @seed
  @is_paused = true
}

pub fn App.close_book(edit self) {
  claim identical(self, App { ..old self, page: none })

  @page = none
}

pub fn App.turn_page(edit self, turn: Turn) {
  claim identical(self, App { ..old self, page: @page })

  shown = @page else return
  @page = @shelf.book.fair_beside(shown, turn, present: @seed) else shown
}

// Sets up a tune of the fair that the book is open at.
pub fn App.choose_tune(edit self, tune: Tune) {
  claim if old @page is some(seed) { is_ready(self, seed, tune) } else { identical(self, old self) }

  if @page is some(seed) { self = App.new(seed, tune, @shelf) }
}
