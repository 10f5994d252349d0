import random
import unicode
import ./agenda { agenda, skipped }
import ./helpers {
  ana, bo, form_for, id_of, link, map_night, random_evening, random_project, with_links,
}
import ./item_entry { ItemEntry }
import ./leftovers { find_leftovers }
import ./outline { Item, ItemId }
import ./outline_text { read_outline }
import ./paste { add_pasted }
import ./sample { sample }
import ./volunteer { Volunteer, VolunteerId }
import ./wording { tidy_skills }

fn hands(evening: Evening) -> List<List<Size>> {
  evening.plan().bundles.values().map(bundle => bundle.tasks.sorted())
}

test "claiming bundles one by one never changes anyone's" {
  var evening = Evening(random_project(each(0..20), rows: 30, people: 6))
  before = hands(evening)
  for id in evening.project.volunteers.keys() {
    evening.take_up(evening.plan().proposals(id))
    expect evening.plan().proposals(id).is_empty() and hands(evening) == before
  }
}

test "doing the tasks of the bundles one by one moves nobody's others" {
  var evening = Evening(random_evening(each(0..20), rows: 30, people: 6))
  var left = hands(evening)
  for person, id in evening.project.volunteers.keys() {
    while left[person].pop() is some(at) {
      seen = form_for(evening.project, evening.project.outline.rows[at].id)
      item = Item { ..seen.item, notes: "It went well." }
      evening.revise(:save(ItemEntry { ..seen, item, progress: :done_tonight(id) }, seen))
      expect hands(evening) == left
    }
  }
}

fn save_as_done_tonight(edit evening: Evening, at: Size, doer: VolunteerId) {
  seen = form_for(evening.project, evening.project.outline.rows[at].id)
  evening.revise(:save(ItemEntry { ..seen, progress: :done_tonight(doer) }, seen))
}

test "with links, doing a task or claiming a bundle moves nothing, and what's freed is added" {
  seed = each(0..40)
  var evening = Evening(with_links(random_evening(seed, rows: 24, people: 5), seed))
  var rng = random.new(seed)
  loop {
    var left = hands(evening)
    at = rng.choice(left.flat_map(hand => copy hand)) else break
    doer = evening.plan().holder(at) else panic("it's in a bundle")
    if rng.chance(0.3) { evening.take_up(evening.plan().proposals(doer)) }
    expect hands(evening) == left

    save_as_done_tonight(edit evening, at, doer)
    for person, hand in hands(evening) {
      expect left[person].all(task => task == at or hand.has(task))
    }

    // A plan hands out all that fits, so this shows that nothing is left for it to add.
    plan = evening.plan()
    expect plan.bundles.all((id, _) => plan.proposals(id).all(offer => evening.offers.has(offer)))
  }
}

test "work that's freed goes first to someone who has nothing to do, and stays with them" {
  var project = Project("Tuesday")
  text = "Fold 30m #design\nWrite 30m #writing\nEdit 20m\n after: Write\nPost 10m\n after: Edit"
  add_pasted(edit project, read_outline(text), none)
  _ = project.add_volunteer(Volunteer { name: "Ana", skills: ["design"] })
  _ = project.add_volunteer(Volunteer { name: "Bo", minutes: 30, skills: ["writing"] })
  cy = project.add_volunteer(Volunteer { name: "Cy" })
  var evening = Evening(project)
  expect hands(evening) == [[0], [1], []]

  save_as_done_tonight(edit evening, 1, bo)
  expect hands(evening) == [[0], [], [2, 3]]
  before = copy evening
  evening.cut_again(7)
  expect evening == before

  save_as_done_tonight(edit evening, 2, cy)
  expect hands(evening) == [[0], [], [3]]
}

test "work that's freed by the last task of a branch is added to the saved proposals" {
  var project = Project("Tuesday")
  add_pasted(edit project, read_outline("Text\n  Write 30m #writing\nPost 10m"), none)
  link(edit project, "Post", "Text")
  _ = project.add_volunteer(Volunteer { name: "Ana", minutes: 30, skills: ["writing"] })
  _ = project.add_volunteer(Volunteer { name: "Bo" })
  var evening = Evening(project)
  expect hands(evening) == [[1], []]

  save_as_done_tonight(edit evening, 1, ana)
  expect evening.offers.has(Offer { task: id_of(project.outline, "Post"), to: bo })
}

test "a form that finishes a task and gives it the project's first link moves nothing" {
  seed = each(0..20)
  var evening = Evening(random_project(seed, rows: 30, people: 6))
  offer = copy evening.offers[0]
  seen = form_for(evening.project, offer.task)
  after = Set.of([evening.offers[1].task])
  before = copy evening.offers
  evening.revise(:save(ItemEntry { ..seen, progress: :done_tonight(offer.to), after }, seen))
  expect evening.offers == before
}

test "a form that finishes a task and corrects its minutes gets a new cut" {
  var evening = Evening(map_night())
  seen = form_for(evening.project, id_of(evening.project.outline, "Pins"))
  item = Item { ..seen.item, minutes: 10 }
  evening.revise(:save(ItemEntry { ..seen, item, progress: :done_tonight(ana) }, seen))
  expect hands(evening) == [[3]]
}

test "a new title changes no bundle" {
  var evening = Evening(sample())
  evening.cut_again(7)
  before = hands(evening)
  evening.revise(:rename("Wednesday"))
  expect hands(evening) == before
}

test "a late arrival gets work, but none that's claimed" {
  var evening = Evening(sample())
  maya = evening.project.volunteers.keys()[0]
  evening.take_up(evening.plan().proposals(maya))
  before = hands(evening)
  sam = Volunteer { name: "Sam", minutes: 600, skills: ["javascript", "css"] }
  evening.revise(:add_volunteer(sam))
  expect hands(evening)[0] == before[0]
  offline = id_of(evening.project.outline, "Rebuild the map to work offline")
  expect evening.offers.any(offer => offer.task == offline)
}

// This has every part of the format, as the page saves it.
const saved_file = [
  `{"project":{"title":"Tuesday","outline":{"rows":[`,
  `{"id":1,"depth":0,"item":{"kind":"branch","title":"Map","minutes":20,"skills":[],"notes":"Read."}},`,
  `{"id":2,"depth":1,"item":{"kind":"task","title":"Zoom","minutes":30,"skills":[],"notes":""}},`,
  `{"id":3,"depth":1,"item":{"kind":"task","title":"Pins","minutes":40,"skills":["css"],"notes":""}},`,
  `{"id":4,"depth":0,"item":{"kind":"task","title":"Poster","minutes":35,"skills":[],"notes":""}},`,
  `{"id":5,"depth":0,"item":{"kind":"task","title":"Flyer","minutes":10,"skills":[],"notes":""}}`,
  `],"next_id":6},"volunteers":[[1,`,
  `{"name":"Ana","minutes":90,"skills":["css"],"knows":[1],"is_here":true,"color":0}`,
  `]],"owners":[[2,1]],"finished":[4,5],"doers":[[5,1]],`,
  `"readings":[{"task":5,"by":1,"branch":1,"minutes":15,"was_known":true}],`,
  `"links":[{"task":3,"after":2}],`,
  `"next_id":2},"offers":[{"task":3,"to":1}]}`,
].join("")

test "a saved file is read, cut and put on cards, and is saved again as it was" {
  evening = json.try_decode<Evening>(saved_file) else panic("the file can be read")
  plan = evening.plan()
  expect agenda(plan, ana).map(step => (step.item.title, step.is_claimed))
    == [("Zoom", true), ("Pins", false)]
  expect skipped(plan, ana) == [0] and find_leftovers(plan).is_empty()
  expect json.encode(evening) == saved_file
}

test "what's finished in an older save was done earlier" {
  visits = `"readings":[{"task":5,"by":1,"branch":1,"minutes":15,"was_known":true}],`
  older = saved_file.replace(`"doers":[[5,1]],`, "").replace(visits, "")
  expect json.try_decode<Evening>(saved_file)?.project.progress(ItemId(5)) == :done_tonight(ana)
  expect json.try_decode<Evening>(older)?.project.progress(ItemId(5)) == :done_earlier
}

test "an older save has no links" {
  older = saved_file.replace(`"links":[{"task":3,"after":2}],`, "")
  expect Evening.read(saved_file)?.project.links.all.size == 1
  expect Evening.read(older)?.project.links.all.size == 0
}

test "however high its ids are, an evening that opens can be added to safely, and opens again" {
  next_id = each(`"next_id":6`, `"next_id":2`)
  high = each(1 << 53, 9_000_000_000_000_000_000, Int.max_value()) - each(0..4)
  var evening = json.try_decode<Evening>(saved_file.replace(next_id, "\"next_id\":{high}")) else {
    expect high > 9_000_000_000_000_000_000
    return
  }

  blank = ItemEntry.blank(:task, none)
  change = each(
    Change.save(blank, blank),
    :paste(read_outline("Calls 5m\n  Call 15m\nMail 20m"), none),
    :split(ItemId(3), 3),
    :add_volunteer(Volunteer { name: "Bo" }),
  )

  evening.revise(change) catch :out_of_ids { expect high > 1 << 53 }
  expect json.try_decode<Evening>(json.encode(evening)) == evening
}

// Text that's put together from these often clashes, or nearly does.
const scraps: List<Text> = ["a", "A", "#", " ", "\u{a0}", " 2", " 3", "\u{f1}", "n\u{303}"]

fn scrawl(edit rng: random.Rng) -> Text {
  List.filled_by(rng.below(4), _ => copy scraps[rng.below(scraps.size)]).join("")
}

test "whatever was written by hand, what opens is as the forms would have it" (seed: Int) {
  var project = random_evening(seed, people: 6), rng = random.new(seed)
  for row in copy project.outline.rows {
    skills = [scrawl(edit rng), scrawl(edit rng)]
    expect project.update_item(row.id, Item { ..row.item, skills })
  }

  for id, person in copy project.volunteers {
    (name, skills) = (scrawl(edit rng), [scrawl(edit rng), scrawl(edit rng)])
    expect project.update_volunteer(id, Volunteer { ..person, name, skills })
  }

  evening = Evening.read(json.encode(Evening(project))) else panic("it opens")
  opened = evening.project
  for row in project.outline.rows {
    expect opened.outline.item(row.id) == Item { ..row.item, skills: tidy_skills(row.item.skills) }
    expect opened.progress(row.id) == project.progress(row.id)
  }

  var names = Set<Text>()
  for id, person in project.volunteers {
    name = opened.volunteers[id].name
    expect opened.volunteers[id] == Volunteer { ..person, name, skills: tidy_skills(person.skills) }
    expect not opened.has_namesake(name, id)
    expect (name == person.name) == names.add(unicode.name_key(person.name))
  }

  // Every tab reads each save, so a second reading must change nothing.
  expect Evening.read(json.encode(evening)) == evening
}
