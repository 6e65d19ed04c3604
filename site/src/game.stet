// The state of the game, and the moves that change it.
import extra/undo { History }
import ./address
import ./cubes/landscape
import ./rules/bench { Bench, PanelId }
import ./rules/grid { Diamond }
import ./rules/hint { Hint }
import ./rules/outlook { survey }
import ./rules/pieces { Piece }
import ./rules/work { Move, Snapshot, Work }
import ./saves

// The player's time at one panel, none of which is saved. It ends when another panel is opened, or
// when this one is started over or changed by another tab.
data Sitting {
  history: History<Snapshot> = History.new(),

  // The work that the history leads up to.
  last_seen: Work,

  // This lasts until the next move.
  latest_hint: Hint? = none,

  // A pinned diamond has just refused to be unpicked. This lasts until another move is tried, or
  // the Pins button is pressed.
  has_met_pin: Bool = false,

  // A hint would take out these pins, and the player hasn't yet said whether it may.
  pins_asked_for: List<Diamond> = [],

  // This lasts as long as the dead end does.
  wants_trouble_shown: Bool = false,

  // This lasts until a diamond is sewn or unpicked, or the whole coat is asked for.
  wants_flat: Bool = false,
}

live saved = saves.both(on.outside_change: catch_up())

var bench = Bench(@saved.coat.last_opened, address.named_remnant)

// While this is on, a press on the cloth pins or unpins. It lasts until any panel is opened, even
// the same one, or the whole coat shows.
pub var is_pinning = false

pub live coat = @saved.coat
pub live remnants = @saved.remnants
pub live finished = @coat.finished()
live is_coat_finished = @finished.size == Piece.all.size
pub live shows_whole_coat = @bench.shows_whole_coat(@is_coat_finished)

pub live open_panel = @bench.open_panel()

pub live shown_piece: Piece? = if @open_panel is :piece(piece) and not @shows_whole_coat {
  piece
} else {
  none
}

pub live title = @open_panel.title()
pub live work = @saved.work(@open_panel)
pub live pattern = @open_panel.pattern()
pub live cut = @pattern.cut
pub live panel = @work.panel(@pattern)
pub live pins = @work.pins(@pattern)
pub live outlook = survey(@panel)
pub live is_dead_end = @outlook is :dead_end(_)
pub live is_finished = @panel.is_finished()
pub live is_tilted = @is_finished and not @sitting.wants_flat

pub live covering = if @is_finished {
  some(landscape.covering(@cut, @panel.diamonds))
} else {
  none
}

var sitting = Sitting { last_seen: @work }

pub live latest_hint = @sitting.latest_hint
pub live has_met_pin = @sitting.has_met_pin
pub live pins_asked_for = @sitting.pins_asked_for
pub live can_undo = @sitting.history.can_undo()
pub live can_redo = @sitting.history.can_redo()

pub live shaded_pocket = match @outlook {
  :dead_end(pocket) if @sitting.wants_trouble_shown => some(pocket)
  else => none
}

// A hint's marks and words never outlast the panel that it left.
tested claim match @latest_hint {
  some(:sewed(diamond, _)) => not @is_dead_end and @panel.diamonds.last() == diamond
  some(:unpicked(removed)) => not @is_dead_end and removed.all(diamond => @panel.fits(diamond))
  none => true
}

pub fn open(chosen: PanelId) {
  address.step_to(chosen.as_remnant())
  if chosen is :piece(piece) { keep_last_opened(piece) }
  change_bench(@bench.showing(chosen))
}

// Back and Forward change only the address.
task follow_address {
  restart on address.named_remnant

  change_bench(@bench.with_remnant(address.named_remnant))
}

fn change_bench(changed: Bench) {
  is_another_panel = changed.open_panel() != @open_panel
  @bench = changed
  @is_pinning = false
  if is_another_panel { begin_sitting() }
}

// Another tab's move can bring a panel out from behind the whole coat, and it opens with Pins off.
task switch_pins_off {
  run while @shows_whole_coat

  @is_pinning = false
}

fn begin_sitting() { @sitting = Sitting { last_seen: @work } }

// Undo would wipe out what another tab has sewn on this panel, so that ends the sitting.
fn catch_up() {
  if @work != @sitting.last_seen { begin_sitting() }
}

// Another tab may have saved a move that this one hasn't heard of, and its counts must stand.
fn hear_other_tabs() { @saved.read_again(@open_panel) }

// A hint may have to ask first, so it goes through `request_hint`.
pub fn play(move: Move) {
  proved require move != :hint

  hear_other_tabs()
  make(move)
}

// Takes a hint if it would take out just the pins that the player has given up, and otherwise asks.
pub fn request_hint(given_up: [Diamond] = []) {
  hear_other_tabs()
  needed = @work.pins_in_the_way(@pattern)
  if needed == given_up { make(:hint) } else { @sitting.pins_asked_for = needed }
}

pub fn answer_for_pins(is_willing: Bool) {
  asked_for = replace(edit @sitting.pins_asked_for, [])
  if is_willing { request_hint(given_up: asked_for) }
}

fn make(move: Move) {
  @sitting.has_met_pin = move is :unpick(diamond) and @pins.has(diamond)
  sewn_before = copy @panel.diamonds
  var next = copy @work
  outcome = next.play(move, @pattern, edit @sitting.history)
  if outcome == :refused { return }
  keep(next)
  @sitting.latest_hint = if outcome is :hinted(given) { some(given) } else { none }
  if @panel.diamonds != sewn_before { show_new_sewing() }
}

// Pinning doesn't come here, so a finished panel that's been laid flat stays so while it's pinned.
fn show_new_sewing() {
  @bench.want_whole_coat(@is_coat_finished)
  @sitting.wants_flat = false

  // Each new dead end is a puzzle of its own, so it isn't shaded until the player asks.
  if not @is_dead_end { @sitting.wants_trouble_shown = false }
}

pub fn start_over() {
  keep(Work())
  begin_sitting()
}

pub fn toggle_pinning() {
  @is_pinning = not @is_pinning
  @sitting.has_met_pin = false
}

pub fn toggle_trouble() {
  @sitting.wants_trouble_shown = @is_dead_end and not @sitting.wants_trouble_shown
}

pub fn toggle_tilt() { @sitting.wants_flat = not @sitting.wants_flat }

pub fn show_whole_coat() {
  @bench.want_whole_coat(true)
  @sitting.wants_flat = false
}

fn keep_last_opened(piece: Piece) {
  if piece != @bench.piece { @saved.keep_last_opened(piece) }
}

fn keep(changed: Work) {
  @saved.keep(@open_panel, changed)
  @sitting.last_seen = changed
}
