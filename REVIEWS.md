# Reviews

The four bugs below have since been fixed. So have two of the choices: typed text in "Comes after"
is no longer lost, and ticking a branch no longer hands out time that's spent.

## 2027-01-09, of 0a98170

All of this was tried on the built page, in Chromium.

- 1,831 random steps through the forms, with the rows, flags, loops and cards compared with a
  separate model after each. They all agreed, and no proposal moved that should have held still.
- About 50 odd pastes, odd minutes, typed names, drags, moves by the keys, double clicks, two tabs,
  replacing a project and getting it back, 16 damaged or edited files, full storage, and printing
  from dark mode.
- Nights of up to 20 people that were built from a known best cut. The first cut was always as good.
- 1,000 tasks and 20 people. A paste with 1,000 links to branches took 9 s, and an edit about 1 s.

### Bugs

**1. Moving a task that was done tonight changes what its volunteer is said to have read and
spent.** Paste this into a blank project, and add Ana, who has 120 minutes:

    Map 20m
      Pins 30m
      Zoom 10m
    Data 15m
      > Never edit stops.csv by hand.
      Clean 20m

Set Pins to Done tonight by Ana. She has spent 50 minutes, and her card says to skip Map and to read
Data before Clean. Now move Pins into Data.

- *Right:* her card still has her read Data, and 50 minutes stay spent. She has never read Data, and
  SPEC.md only lets someone skip what they know. README.md says "That time stays spent".
- *Seen:* she has spent 45 minutes. Her card has her read Map again, leaves out Data and its note,
  and says "You can skip the reading for Data". After Wrap up she knows Data for good, and not Map.

It can also overbook her. Paste `Map 20m` holding `Pins 40m`, with `Poster 50m` at the top, and give
Ana 90 minutes. Set Pins to Done tonight by her, which leaves her 30, and move it to No branch.
She's proposed Poster, at "90 of 90", for a real evening of 110 minutes. And if a heading is given
reading after she has done a task in it, that counts as spent, and her card says to skip it.

The claims allow all this, since they take tonight's reading from the outline as it is now.

**2. A pasted time with a period in it is misread, with no warning.** Paste:

    Map 20 min.
      Pins 1 hr. 30 min

- *Right:* Map has 20 minutes of reading and Pins takes 90, or else the paste is refused with a line
  number, as it is for a task that ends in "20 min.". These are the usual abbreviations.
- *Seen:* it's accepted. The branch "Map 20 min." has no reading, and the task "Pins 1 hr." takes 30
  minutes, so 110 minutes are counted as 30. `1 hour, and 30 minutes` and `1h + 30m` are 30 too.

### For the owner to decide

README.md gives or allows each of these, and each could hurt someone.

- **Typed text in "Comes after" can be lost.** With "Export, Verify" or a misspelt "Verfy", Save
  closes the form, makes no link and says nothing. The skills field just above does take commas.
- **A pasted line that's meant for a branch goes to its last task.** Put `after: Design` below
  Data's two tasks, indented as they are. Only the second comes after Design, and the paste isn't
  refused. A `>` note there goes to that task too, so it's missing from the other's card.
- **A finished task's title wins over a pasted branch's.** With an old task Setup done, paste a
  branch Setup and a task with `after: Setup`. That task is proposed at once, and its row names
  nothing.
- **A pasted title can be taken for a time or a skill.** `List pharmacies open 24h 30m` takes 1,470
  minutes, and `Post in #general 10m` needs the skill "general". `Fix it #css and #maps 30m` needs
  only maps.
- **A held-up claim isn't given what it waits for.** Di claims Publish, which comes after Export,
  and has 90 minutes to spare. Export stays with Cy, so Di has to wait.
- **Deleting a branch takes tasks that another tab has just added,** with no question unless one is
  claimed. Take back restores them.
- **A browser that's killed loses recent changes.** A paste from a second before was gone.

## 2027-01-09, a second review, of 27d8564

The code is the same as above, so those two bugs stand. This review looked elsewhere, on the built
page in Chromium.

- Enter, Tab and Escape in the two pickers, Escape again and again in a form, and Ctrl+Z under one.
- About 30 pastes, with mixed tabs and spaces, odd blanks and line ends, checkboxes and markup.
- Saves made by four earlier versions of the page. Each opened with the same bundles and times.
- A save that's cut short, and Undo in a tab that was frozen, or left and gone back to, while another
  tab made a change. Nothing was written over.
- Printing to PDF, with cards of three pages. A phone's screen, by touch, and scrolling 410 rows.
- People arriving and leaving in a night of 48 tasks and 15 people. Marking all 34 proposals done
  tonight, one by one, moved none.
- 100 people, a chain of 400 tasks, and ten phases that each come after the last. Nothing took 2 s.

### Bugs

**1. Pasted lines that line up on the screen are nested, so a task becomes reading.** Add Ana, who
has 120 minutes, and paste this, where `→` is a tab and `·` is a stray space:

    Map 20m
    →Pins 30m
    ·→Zoom 10m

- *Right:* two tasks in Map, or else a refusal with a line number. The paste box shows Pins and Zoom
  in the very same column, and says that a branch is "a line with others indented under it".
- *Seen:* it's accepted, and Pins is a branch that holds Zoom. Ana's card says "Read up on Pins, 30
  min", and nobody is ever given that work. The only hint beforehand is the count, "2 branches and 1
  task". Pins's form can't make it a task again.

The box makes such lines itself. In text that's indented with tabs, press Tab at the start of Zoom's
line. That puts two spaces before its tab, so nothing seems to move, and Pins becomes a branch.

**2. Typing a skill or a link that's already chosen, and then Enter, adds a different one.** Paste
`Fix popups 30m #javascript`, and add Ana with the skill java. Open her form again, type `java`,
press Enter as the field says to, and save.

- *Right:* she still has java alone, since that's all that was typed.
- *Seen:* she has java and javascript, and is proposed Fix popups. The new chip does show in the form.

"Comes after" does the same. With the tasks Export and Export maps, and Publish after Export, type
`Export` and Enter in Publish's form. It then comes after Export maps too. README.md says that a name
that's typed in full is taken as picked.

### For the owner to decide

README.md gives, allows or is silent on each of these, and each could hurt someone.

- **Wrap up can credit the wrong person.** Ana is proposed Pins, in Map, and does it without a Claim.
  She leaves, and Here is switched off. Pins goes to Bo, and Wrap up lists it under him and leaves her
  out. Tick it, and Bo knows Map for good, though he never read it.
- **Held-up claims can be listed in an order that can't be followed.** Take the tasks Print, Design,
  Post, Translate and Survey, in that order. Print comes after Translate, Post after Design, and
  Design and Translate after Survey. Ana claims the first two, Bo the next two and Cy the last. Ana's
  card starts with Print and Bo's with Post, so each waits for the other's second task. If Cy is
  away, both cards still say only "Survey, which Cy has".
- **Someone can be left idle while there's work to share.** Paste five branches of 10 minutes, each
  with 20 tasks of 10 minutes that come after the branch before, and add 14 people. The last is told
  that work for them is held up, while seven others have two tasks each.
- **One arrival moves most proposals, and Cut again can make things worse.** A sixteenth person moved
  26 of 34, and one who left moved 22. Cut again took the work placed from 20 h 10 min to 19 h 45 min,
  and didn't say so. Only the totals show it.
- **Time that's spent can be handed out again.** Ana has 120 minutes, and has spent 90 on Map (40)
  and Pins (50). Tick Map in her form, since she now knows it, and she's proposed 70 more, at "120 of
  120". Deleting a task that she has done frees its time too, with no question.
- **Reading that's rewritten is still skipped.** Give Map a new warning, and the card of someone who
  knew Map leaves it out.
- **Pasted text can lose its meaning.** `- [x] Pins 30m` is an open task. `Pins 2 days 3 hours` takes
  180 minutes, and `Pins 2 x 30m` takes 30. `#css,#js` is one skill. A branch's `#sql` goes to the
  tasks that are pasted with it, but not to one that's put there later.
- **On a phone, the "Take back" toast covers Save, Cancel and Delete** in the next task's form, for
  up to 10 s or until it's closed.
- **A card drops the indents in a note,** which spoils a few lines of Python or YAML.
- **A save that can't be read has no way back.** The page shows the example, and its warning goes at
  the first change. The old text is kept in the browser's storage, but nothing says so or offers it.
