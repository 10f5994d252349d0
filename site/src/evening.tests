import ./helpers { ada, id_of, random_project }
import ./sample { sample }
import ./volunteer { Volunteer }

fn hands(evening: Evening) -> List<List<Size>> {
  evening.plan().bundles.values().map(bundle => bundle.tasks.sorted())
}

test "claiming bundles one by one never changes anyone's" {
  var evening = Evening(random_project(each(0..20), rows: 30, people: 6))
  before = hands(evening)
  for id in evening.project.volunteers.keys() {
    evening.take_up(evening.plan().proposals(id))
    expect evening.plan().proposals(id).is_empty() and hands(evening) == before
  }
}

test "a new title changes no bundle" {
  var evening = Evening(sample())
  evening.cut_again(7)
  before = hands(evening)
  evening.revise(:rename("Wednesday"))
  expect hands(evening) == before
}

test "a late arrival gets work, but none that's claimed" {
  var evening = Evening(sample())
  evening.take_up(evening.plan().proposals(ada))
  before = hands(evening)
  sam = Volunteer { name: "Sam", minutes: 600, skills: ["javascript", "css"] }
  evening.revise(:add_volunteer(sam))
  expect hands(evening)[0] == before[0]
  offline = id_of(evening.project.outline, "Rebuild the map to work offline")
  expect evening.offers.any(offer => offer.task == offline)
}
