// The state of the game, and the moves that change it.
import extra/undo { History }
import ./address
import ./cubes/landscape
import ./rules/bench { Bench, PanelId }
import ./rules/grid { Diamond }
import ./rules/hint { Hint }
import ./rules/outlook { survey }
import ./rules/pieces { Piece }
import ./rules/work { Move, Snapshot, Work }
import ./saves

live saved = saves.both(on.outside_change: catch_up())

var bench = Bench(@saved.coat.last_opened, address.named_remnant)

// This is none once any other move has followed the hint.
pub var latest_hint: Hint? = none

// While this is on, a press on the cloth pins or unpins.
pub var is_pinning = false

// The last thing tried was to unpick a pinned diamond.
pub var has_met_pin = false

// A hint would take out these pins, and the player is being asked whether to give them up.
pub var pins_asked_for: List<Diamond> = []
var history = History<Snapshot>.new()
var wants_trouble_shown = false
var wants_flat = false

pub live coat = @saved.coat
pub live remnants = @saved.remnants
pub live finished = @coat.finished()
live is_coat_finished = @finished.size == Piece.all.size
pub live shows_whole_coat = @bench.shows_whole_coat(@is_coat_finished)

pub live open_panel = @bench.open_panel()

pub live shown_piece: Piece? = if @open_panel is :piece(piece) and not @shows_whole_coat {
  piece
} else {
  none
}

pub live title = @open_panel.title()
pub live work = @saved.work(@open_panel)
pub live pattern = @open_panel.pattern()
pub live cut = @pattern.cut
pub live panel = @work.panel(@pattern)
pub live pins = @work.pins(@pattern)
pub live outlook = survey(@panel)
pub live is_dead_end = @outlook is :dead_end(_)
pub live is_finished = @panel.is_finished()
pub live is_tilted = @is_finished and not @wants_flat

pub live covering = if @is_finished {
  some(landscape.covering(@cut, @panel.diamonds))
} else {
  none
}

// The work that the history leads up to.
var last_seen: Work = @work

pub live can_undo = @history.can_undo()
pub live can_redo = @history.can_redo()

pub live shaded_pocket = match @outlook {
  :dead_end(pocket) if @wants_trouble_shown => some(pocket)
  else => none
}

// A hint's marks and words never outlast the panel that it left.
tested claim match @latest_hint {
  some(:sewed(diamond, _)) => not @is_dead_end and @panel.diamonds.last() == diamond
  some(:unpicked(removed)) => not @is_dead_end and removed.all(diamond => @panel.fits(diamond))
  none => true
}

pub fn open(chosen: PanelId) {
  address.step_to(chosen.as_remnant())
  if chosen is :piece(piece) { keep_last_opened(piece) }
  change_bench(@bench.showing(chosen))
}

// Back and Forward change only the address.
task follow_address {
  restart on address.named_remnant

  change_bench(@bench.with_remnant(address.named_remnant))
}

// Another tab's move can bring a panel out from behind the whole coat, and it opens with Pins off.
task stop_pinning {
  run while @shows_whole_coat

  @is_pinning = false
}

fn change_bench(changed: Bench) {
  is_another_panel = changed.open_panel() != @open_panel
  @bench = changed
  @is_pinning = false
  if is_another_panel { forget_moves() }
}

// `given_up` has the pins that the player has agreed to lose to a hint.
pub fn play(move: Move, given_up: [Diamond] = []) {
  // Another tab may have saved a move that this one hasn't heard of, and its counts must stand.
  @saved.read_again(@open_panel)
  needed = if move == :hint { @work.pins_in_the_way(@pattern) } else { [] }
  if needed != given_up {
    @pins_asked_for = needed
    return
  }

  @has_met_pin = move is :unpick(diamond) and @pins.has(diamond)
  sewn_before = copy @panel.diamonds
  var next = copy @work
  outcome = next.play(move, @pattern, edit @history)
  if outcome == :refused { return }
  keep(next)
  @latest_hint = if outcome is :hinted(given) { some(given) } else { none }

  // A finished panel that's been laid flat stays so while it's being pinned.
  if @panel.diamonds == sewn_before { return }
  @wants_flat = false
  @bench.want_whole_coat(@is_coat_finished)

  // Each new dead end is a puzzle of its own, so it isn't shaded until the player asks.
  if not @is_dead_end { @wants_trouble_shown = false }
}

pub fn answer_for_pins(is_willing: Bool) {
  given_up = replace(edit @pins_asked_for, [])
  if is_willing { play(:hint, given_up: given_up) }
}

pub fn start_over() {
  keep(Work())
  forget_moves()
}

pub fn toggle_pinning() {
  @is_pinning = not @is_pinning
  @has_met_pin = false
}

pub fn toggle_trouble() {
  @wants_trouble_shown = @is_dead_end and not @wants_trouble_shown
}

pub fn toggle_tilt() { @wants_flat = not @wants_flat }

pub fn show_whole_coat() {
  @bench.want_whole_coat(true)
  @wants_flat = false
}

fn keep_last_opened(piece: Piece) {
  if piece != @bench.piece { @saved.keep_last_opened(piece) }
}

fn keep(changed: Work) {
  @saved.keep(@open_panel, changed)
  @last_seen = changed
}

// Undo would wipe out what another tab has sewn on this panel, so that ends the history.
fn catch_up() {
  if @work != @last_seen { forget_moves() }
}

fn forget_moves() {
  @history.clear()
  @last_seen = @work
  @wants_flat = false
  @latest_hint = none
  @pins_asked_for = []
  @has_met_pin = false
  @wants_trouble_shown = false
}
