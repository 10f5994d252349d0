# Reviews

## 2027-01-09, of 0a98170

All of this was tried on the built page, in Chromium.

- 1,831 random steps through the forms, with the rows, flags, loops and cards compared with a
  separate model after each. They all agreed, and no proposal moved that should have held still.
- About 50 odd pastes, odd minutes, typed names, drags, moves by the keys, double clicks, two tabs,
  replacing a project and getting it back, 16 damaged or edited files, full storage, and printing
  from dark mode.
- Nights of up to 20 people that were built from a known best cut. The first cut was always as good.
- 1,000 tasks and 20 people. A paste with 1,000 links to branches took 9 s, and an edit about 1 s.

### Bugs

**1. Moving a task that was done tonight changes what its volunteer is said to have read and
spent.** Paste this into a blank project, and add Ana, who has 120 minutes:

    Map 20m
      Pins 30m
      Zoom 10m
    Data 15m
      > Never edit stops.csv by hand.
      Clean 20m

Set Pins to Done tonight by Ana. She has spent 50 minutes, and her card says to skip Map and to read
Data before Clean. Now move Pins into Data.

- *Right:* her card still has her read Data, and 50 minutes stay spent. She has never read Data, and
  SPEC.md only lets someone skip what they know. README.md says "That time stays spent".
- *Seen:* she has spent 45 minutes. Her card has her read Map again, leaves out Data and its note,
  and says "You can skip the reading for Data". After Wrap up she knows Data for good, and not Map.

It can also overbook her. Paste `Map 20m` holding `Pins 40m`, with `Poster 50m` at the top, and give
Ana 90 minutes. Set Pins to Done tonight by her, which leaves her 30, and move it to No branch.
She's proposed Poster, at "90 of 90", for a real evening of 110 minutes. And if a heading is given
reading after she has done a task in it, that counts as spent, and her card says to skip it.

The claims allow all this, since they take tonight's reading from the outline as it is now.

**2. A pasted time with a period in it is misread, with no warning.** Paste:

    Map 20 min.
      Pins 1 hr. 30 min

- *Right:* Map has 20 minutes of reading and Pins takes 90, or else the paste is refused with a line
  number, as it is for a task that ends in "20 min.". These are the usual abbreviations.
- *Seen:* it's accepted. The branch "Map 20 min." has no reading, and the task "Pins 1 hr." takes 30
  minutes, so 110 minutes are counted as 30. `1 hour, and 30 minutes` and `1h + 30m` are 30 too.

### For the owner to decide

README.md gives or allows each of these, and each could hurt someone.

- **Typed text in "Comes after" can be lost.** With "Export, Verify" or a misspelt "Verfy", Save
  closes the form, makes no link and says nothing. The skills field just above does take commas.
- **A pasted line that's meant for a branch goes to its last task.** Put `after: Design` below
  Data's two tasks, indented as they are. Only the second comes after Design, and the paste isn't
  refused. A `>` note there goes to that task too, so it's missing from the other's card.
- **A finished task's title wins over a pasted branch's.** With an old task Setup done, paste a
  branch Setup and a task with `after: Setup`. That task is proposed at once, and its row names
  nothing.
- **A pasted title can be taken for a time or a skill.** `List pharmacies open 24h 30m` takes 1,470
  minutes, and `Post in #general 10m` needs the skill "general". `Fix it #css and #maps 30m` needs
  only maps.
- **A held-up claim isn't given what it waits for.** Di claims Publish, which comes after Export,
  and has 90 minutes to spare. Export stays with Cy, so Di has to wait.
- **Deleting a branch takes tasks that another tab has just added,** with no question unless one is
  claimed. Take back restores them.
- **A browser that's killed loses recent changes.** A paste from a second before was gone.
