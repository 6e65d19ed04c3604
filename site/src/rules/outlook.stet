// Whether a panel can still be finished. Either answer comes with its evidence.
import ./grid { Diamond }
import ./pairing { Pairing }
import ./panel { Panel, can_finish, finishes }
import ./pocket { Pocket, is_short, rules_out_finishing }

// `rest` is one way to finish the panel, and is empty once it's finished.
pub type Outlook = open(rest: List<Diamond>) | dead_end(Pocket)

pub fn survey(panel: Panel) -> Outlook {
  // A dead end is announced only with a set of triangles that has too few free neighbors.
  claim if result is :dead_end(pocket) { is_short(pocket, panel.free()) }
  claim if result is :open(rest) { finishes(panel, rest) }

  // Nobody is told to give up on a panel that they could finish, or to go on with one they can't.
  claim (result is :open(_)) == can_finish(panel)
  claim terminates
  claim never panics except ["deep recursion"]

  var pairing = Pairing(panel.free())
  pockets = pairing.pair_all()

  // A shortage in one place leaves a surplus over the rest of the cloth, which is a pocket too.
  // The smallest is the one that a person can check by eye.
  if pockets.min_by(pocket => pocket.triangles.size) is some(smallest) {
    proof rules_out_finishing(smallest, panel)
    return :dead_end(smallest)
  }

  :open(pairing.diamonds())
}
