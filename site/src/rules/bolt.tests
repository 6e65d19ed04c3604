import ./inspection { forced, is_well_cut, meets_grade, traps, traps_by_trial }
import ./model

test "any draft can be finished, and the quick way finds just its traps" (grade: Grade, seed: u32) {
  cut = draft(grade, seed).cut
  expect model.pairings(cut.cloth) > 0
  expect Set.of(traps(forced(cut))) == Set.of(traps_by_trial(forced(cut)))
}
