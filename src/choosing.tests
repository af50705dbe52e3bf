import ./model

test "an errand has just as many ways as the model's job, and none comes up twice" {
  var joint = 0
  for seed in 0..1000 {
    town = model.village(u64(seed))
    work = town.case.work
    for id: ErrandId, errand in work.errands {
      var ways = Ways(work, id, errand.needs.map(need => Set.of(need.choices).keys()))
      var seen = Set<List<Use>>()
      while ways.current() is some(uses) {
        expect not seen.has(uses)
        seen.add(uses)
        ways.skip(uses.size)
      }

      expect (seed, seen.size) == (seed, Set.of(model.combinations(town.jobs[Int(id)].needs)).size)
      if errand.is_joined(1) { joint += 1 }
    }
  }

  expect joint > 50
}
