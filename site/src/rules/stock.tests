import codec
import json
import sha256
import ./cut { Cut }
import ./inspection { is_well_cut, meets_grade, shape }

// This search wrote the lists in stock.stet.
fn find_steps(grade: Grade, count: Int) -> List<Int> {
  var found = List<Int>(), outlines = Set<List<(Int, Int)>>(), seed = 0, previous = 0
  while found.size < count {
    seed += 1
    cut = draft(grade, seed).cut
    if is_well_cut(cut) and meets_grade(cut, grade) and outlines.add(shape(cut.extent())) {
      found.push(seed - replace(edit previous, seed))
    }
  }

  found
}

fn all_cuts() -> List<Cut> {
  Grade.all.flat_map(grade => grade.remnants()).map(remnant => pattern_of(remnant).cut)
}

test "each list has a step for every number, and begins as the search does" {
  for grade in Grade.all {
    expect steps(grade).size == 999 and steps(grade)[..5] == find_steps(grade, 5)
  }
}

test "every remnant is well cut, and meets its grade" {
  set_time_limit(120s)
  for remnant in each(Grade.easy, :medium, :hard).remnants() {
    cut = pattern_of(remnant).cut
    expect is_well_cut(cut) and meets_grade(cut, remnant.grade)
  }
}

test "no two remnants have the same cloth or outline, even turned or flipped" {
  set_time_limit(120s)
  cuts = all_cuts()
  expect Set.of(cuts.map(cut => shape(cut.cloth.keys()))).size == 2997
  expect Set.of(cuts.map(cut => shape(cut.extent()))).size == 2997
}

// If this fails, players' links and saved work no longer fit. So mend the code, and not the digest.
test "every remnant is still the one that was first released" {
  set_time_limit(120s)
  cuts = all_cuts()
  text = json.encode(cuts.map(cut => (cut.cloth.keys(), cut.patches, cut.pearls())))
  expect codec.hex(sha256.sha256(text)[..8]) == "882b808ef1e07779"
}
