import ./helpers { atlas, id_of }
import ./outline { Minutes }

fn bundle(tasks: [Size], knows: [Str] = [], already_read: [Str] = []) -> Bundle {
  Bundle.of(
    atlas(),
    Volunteer { name: "Ana", knows: knows.map(title => id_of(atlas(), title)) },
    tasks,
    already_read: Map.of(already_read, title => (id_of(atlas(), title), Minutes(5))),
  )
}

expect bundle([]).minutes() == 0

test "two tasks in a branch share its reading" {
  expect bundle([2]).minutes() == 10 + 20 + 30
  expect bundle([2, 3])
    == Bundle { tasks: [2, 3], to_read: [0, 1], work_minutes: 70, reading_minutes: 30 }
}

test "tasks in different branches share only what's above both" {
  expect bundle([5, 2]).minutes() == 10 + 20 + 30 + 15 + 25
  expect bundle([5, 2]).to_read == [0, 1, 4]
}

test "a task at the top needs no reading, though it follows a branch" {
  expect bundle([7]).minutes() == 35
}

test "knowing a branch skips its reading, but not that above it or below it" {
  expect bundle([2], knows: ["Map"]).minutes() == 10 + 30
  expect bundle([2], knows: ["Atlas"]).minutes() == 20 + 30
  expect bundle([2], knows: ["Atlas", "Map", "Data"]).to_read.is_empty()
}

test "a bundle leaves out the reading that was done for earlier tasks tonight" {
  expect bundle([3, 5], already_read: ["Atlas", "Map"])
    == Bundle { tasks: [3, 5], to_read: [4], work_minutes: 65, reading_minutes: 15 }
}
