// The browser has one save for the coat and one for the remnants, and its tabs share them.
import storage
import ./rules/bench { PanelId }
import ./rules/box { RemnantBox }
import ./rules/pieces { Piece }
import ./rules/progress { Progress }
import ./rules/work { Work }

// `on.outside_change` runs when another tab has changed either save.
pub helper both(on.outside_change) {
  // Earlier versions saved the coat in :local. It's carried on until the first save in :unsent.
  var earlier_coat: Progress = read_earlier_coat() else Progress {}

  live coat_slot = storage.slot(
    "harlequin-coat",
    @earlier_coat,
    from_text: Progress.from_save,
    area: :unsent,
    on.outside_change: on.outside_change(),
  )

  // A tab that still has an earlier version would drop these from the coat's save.
  live box_slot = storage.slot(
    "harlequin-remnants",
    RemnantBox(),
    from_text: RemnantBox.from_save,
    area: :unsent,
    on.outside_change: on.outside_change(),
  )

  pub live coat = @coat_slot.value
  pub live remnants = @box_slot.value

  pub fn work(panel: PanelId) -> Work {
    match panel {
      :piece(piece) => @coat.work(piece)
      :remnant(remnant) => @remnants.work(remnant)
    }
  }

  pub fn keep(panel: PanelId, changed: Work) {
    match panel {
      :piece(piece) => @coat_slot.change(it => it.works[piece] = copy changed)
      :remnant(remnant) => @box_slot.change(it => it.keep(remnant, changed))
    }
  }

  pub fn keep_last_opened(piece: Piece) { @coat_slot.change(it => it.last_opened = piece) }

  pub fn read_again(panel: PanelId) {
    match panel {
      :piece(_) => @coat_slot.read_again()
      :remnant(_) => @box_slot.read_again()
    }
  }
}

fn read_earlier_coat() -> Progress? {
  Progress.from_save(try Storage.get(:local, "harlequin-coat"))
}
