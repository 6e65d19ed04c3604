// The state of the game, and the moves that change it.
import router
import storage
import extra/undo { History }
import ./cubes/landscape
import ./rules/box { RemnantBox }
import ./rules/grid { Diamond }
import ./rules/hint { Hint }
import ./rules/outlook { survey }
import ./rules/pieces { Piece }
import ./rules/progress { Progress }
import ./rules/remnant { Remnant }
import ./rules/stock { pattern_of }
import ./rules/work { Move, Snapshot, Work }

// Earlier versions saved the coat in :local. It's carried on from there, until the first save here.
var earlier_coat: Progress = read_earlier_coat() else Progress {}

live saved = storage.slot(
  "harlequin-coat",
  @earlier_coat,
  from_text: Progress.from_save,
  area: :unsent,
  on.outside_change: catch_up(),
)

// A tab that still has an earlier version would drop these from the coat's save.
live saved_box = storage.slot(
  "harlequin-remnants",
  RemnantBox(),
  from_text: RemnantBox.from_save,
  area: :unsent,
  on.outside_change: catch_up(),
)

live name_in_address = router.query("remnant")
live addressed = if @name_in_address is some(name) { Remnant.named(name) } else { none }
pub live is_address_wrong = @name_in_address is not none and @addressed is none

// While a remnant is open, it lies on the bench over the coat's piece.
pub var piece: Piece = @saved.value.last_opened
pub var open_remnant: Remnant? = @addressed

// This is none once any other move has followed the hint.
pub var latest_hint: Hint? = none

// While this is on, a press on the cloth pins or unpins.
pub var is_pinning = false

// The last thing tried was to unpick a pinned diamond.
pub var has_met_pin = false

// A hint would take out these pins, and the player is being asked whether to give them up.
pub var pins_asked_for: List<Diamond> = []
var history = History<Snapshot>.new()
var wants_trouble_shown = false
var wants_flat = false
var wants_whole_coat = true

pub live coat = @saved.value
pub live finished = @coat.finished()

pub live shows_whole_coat =
  @open_remnant is none and @wants_whole_coat and @finished.size == Piece.all.size

pub live shows_piece = @open_remnant is none and not @shows_whole_coat
pub live remnants = @saved_box.value
pub live title = @open_remnant?.title() else @piece.title
pub live work = if @open_remnant is some(it) { @remnants.work(it) } else { @coat.work(@piece) }
pub live pattern = if @open_remnant is some(it) { pattern_of(it) } else { @piece.pattern() }
pub live cut = @pattern.cut
pub live panel = @work.panel(@pattern)
pub live pins = @work.pins(@pattern)
pub live outlook = survey(@panel)
pub live is_dead_end = @outlook is :dead_end(_)
pub live is_finished = @panel.is_finished()
pub live is_tilted = @is_finished and not @wants_flat

pub live covering = if @is_finished {
  some(landscape.covering(@cut, @panel.diamonds))
} else {
  none
}

// The work that the history leads up to.
var last_seen: Work = @work

pub live can_undo = @history.can_undo()
pub live can_redo = @history.can_redo()

pub live shaded_pocket = match @outlook {
  :dead_end(pocket) if @wants_trouble_shown => some(pocket)
  else => none
}

// A hint's marks and words never outlast the panel that it left.
tested claim match @latest_hint {
  some(:sewed(diamond, _)) => not @is_dead_end and @panel.diamonds.last() == diamond
  some(:unpicked(removed)) => not @is_dead_end and removed.all(diamond => @panel.fits(diamond))
  none => true
}

pub fn open(chosen: Piece) {
  if @name_in_address is not none { router.step("/") }
  turn_to(none)
  @wants_whole_coat = false
  if chosen == @piece { return }
  @piece = chosen
  keep_last_opened(chosen)
  forget_moves()
}

pub fn address_of(chosen: Remnant) -> Href { "/?remnant={chosen.name()}" }

pub fn take_out(chosen: Remnant) {
  if chosen != @addressed { router.step(address_of(chosen)) }
  turn_to(chosen)
}

// Back and Forward change only the address.
task follow_address {
  restart on @addressed

  turn_to(@addressed)
}

// Another tab's move can bring a panel out from behind the whole coat, and it opens with Pins off.
task stop_pinning {
  run while @shows_whole_coat

  @is_pinning = false
}

fn turn_to(chosen: Remnant?) {
  @is_pinning = false
  if chosen == @open_remnant { return }
  @open_remnant = chosen
  forget_moves()
}

// `given_up` has the pins that the player has agreed to lose to a hint.
pub fn play(move: Move, given_up: [Diamond] = []) {
  // Another tab may have saved a move that this one hasn't heard of, and its counts must stand.
  if @open_remnant is none { @saved.read_again() } else { @saved_box.read_again() }
  needed = if move == :hint { @work.pins_in_the_way(@pattern) } else { [] }
  if needed != given_up {
    @pins_asked_for = needed
    return
  }

  @has_met_pin = move is :unpick(diamond) and @pins.has(diamond)
  sewn_before = copy @panel.diamonds
  var next = copy @work
  outcome = next.play(move, @pattern, edit @history)
  if outcome == :refused { return }
  keep(next)
  @latest_hint = if outcome is :hinted(given) { some(given) } else { none }

  // A finished panel that's been laid flat stays so while it's being pinned.
  if @panel.diamonds == sewn_before { return }
  @wants_flat = false
  if @open_remnant is none { @wants_whole_coat = @finished.size == Piece.all.size }

  // Each new dead end is a puzzle of its own, so it isn't shaded until the player asks.
  if not @is_dead_end { @wants_trouble_shown = false }
}

pub fn answer_for_pins(is_willing: Bool) {
  given_up = replace(edit @pins_asked_for, [])
  if is_willing { play(:hint, given_up: given_up) }
}

pub fn start_over() {
  keep(Work())
  forget_moves()
}

pub fn toggle_pinning() {
  @is_pinning = not @is_pinning
  @has_met_pin = false
}

pub fn toggle_trouble() {
  @wants_trouble_shown = @is_dead_end and not @wants_trouble_shown
}

pub fn toggle_tilt() { @wants_flat = not @wants_flat }

pub fn show_whole_coat() {
  @wants_whole_coat = true
  @wants_flat = false
}

fn read_earlier_coat() -> Progress? {
  Progress.from_save(try Storage.get(:local, "harlequin-coat"))
}

fn keep_last_opened(chosen: Piece) { @saved.change(it => it.last_opened = chosen) }

fn keep(changed: Work) {
  if @open_remnant is some(current) {
    @saved_box.change(it => it.keep(current, changed))
  } else {
    current = @piece
    @saved.change(it => it.works[current] = copy changed)
  }

  @last_seen = changed
}

// Undo would wipe out what another tab has sewn on this panel, so that ends the history.
fn catch_up() {
  if @work != @last_seen { forget_moves() }
}

fn forget_moves() {
  @history.clear()
  @last_seen = @work
  @wants_flat = false
  @latest_hint = none
  @pins_asked_for = []
  @has_met_pin = false
  @wants_trouble_shown = false
}
