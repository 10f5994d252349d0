# Work in Evening Pieces

This page helps an organizer hand out work at a volunteer night. You outline the work, and say who
has turned up. The page gives each person a bundle of nearby tasks that fits their time and skills,
counting the background that they must read first, and prints it on a card.

It runs in the browser and has no server. It's written in Stet, whose pages are experimental, and
it has only been tried in Chromium.

## Starting it

Run `stet run --watch` in this folder, and open http://127.0.0.1:8080. That needs Node 22.15 or
later. To put the page on a host, run `stet release`, which writes the site to site/dist.

## Running an evening

1. The page opens on an example. Choose **Start your own**, give the project a name, and press
   **Start**.
2. Press **Paste**, enter this outline, and press **Add**. The first line is a branch that takes 15
   minutes to read up on, and it has a note and two tasks.

       Food pantry finder 15m
         > Read the README.
         Fix the search box 40m #javascript
         Tell the pantries 15m
           after: Fix the search box

3. Press **Volunteer** to add Ana, who has 60 minutes and the skill javascript. Then add Bo, who
   has 30 minutes. Ana is proposed Fix the search box, which puts her at 55 of 60 minutes. Tell the
   pantries is held up, since it comes after her task.
4. Once Ana agrees, press **Claim** under her name, so that the task stays hers.
5. Open **Handout cards**, or press **Print cards**. Bo has no card yet, and Ana's has these lines:

       0:00  Read up on Food pantry finder
       0:15  Fix the search box

6. When she has finished, go back to **Plan** and click Fix the search box. Set its Status to "Done
   tonight by Ana", and save it. Bo is now at 30 of 30 minutes, and has a card:

       0:00  Read up on Food pantry finder
       0:15  Tell the pantries

7. At the end, press **Wrap up**, tick Tell the pantries, and press **Finish the evening**. Both
   tasks are done, and next time Ana and Bo can skip the reading for Food pantry finder.

## The words used here

- A **task** is a piece of work, with minutes and skills.
- A **branch** holds tasks and other branches. Its minutes and notes are the **reading** that comes
  before anything inside it. A branch that has neither is just a heading.
- A **bundle** is the tasks that one person has yet to do, with the reading that those need.
- A **cut** is one way to divide the tasks into bundles.
- A task in a bundle is a **proposal**, which may move to someone else, until it's made a **claim**.
- A **link** says that a task comes after another task, or after a branch.
- A person's **entry** is their place in the list of volunteers, with their time and their warnings.

## The rules

### The outline

You can add tasks and branches one at a time, or paste them. Click a row to edit it, or drag it to
move it. A task or a branch has at most 9,999 minutes. Where two rows have one title, cards and
lists name each by its branches too, as in "Map › Setup".

### Pasting

A line that has others indented under it is a branch, and any other is a task. A line's indent is
the column where the box shows it starting, with a tab stop every four columns. If any line is
wrong, nothing is added, and the message gives that line's number.

- **A time** comes at the end of a line, before or after its skills, and a task must have one. Write
  it as `45m`, `1.5h`, `1 hr. 30 min` or `1 hour and 30 minutes`.
- **A skill** is a tag at the end of a line. It must have a letter, so `#3d` is one and `#12` isn't.
  A branch's tags go to the tasks that are pasted inside it.
- **A note** begins with `>`. It belongs to the last task or branch before it, whatever its indent.
- **A link** is a line `after: Title`, with `after:` in lower case, and it may have a bullet. It
  belongs to the nearest line above that's indented no further, which has to be a task. That exact
  title is looked for among the pasted tasks, the outline's tasks (even finished ones), the pasted
  branches and the outline's branches, in that order. The first of those to have a match must have
  just one, and the link can't close a loop.

A title can't be left ending in a time with a unit, even with punctuation, a sign or "and" after it.
So `Pins 1h + 30m` is refused, and so is `Stops within 400m 30m`, which needs rewording. A line that
has no time and ends like `1:30` is refused too.

The page doesn't warn of these, so look over what you've pasted:

- Anything else stays in the title, and counts for no time. That's right for `Phase 2` and
  `Record a 5 min video 30m`, but a branch `Map 20` has no reading, and `Pins 2 days 3 hours` takes
  three hours.
- The end of a title can be taken for a time or a skill. `List pharmacies open 24h 30m` takes 1,470
  minutes, and `Post in #general 10m` needs the skill "general".
- `[x]` finishes nothing, so `- [x] Pins 30m` is an open task.

### Volunteers

Each person has their minutes, which are at most a day, their skills, and the branches that they
already know. The outline takes on their colors. Beyond twelve people the colors repeat.

- Two volunteers can't share a name, however its accents were typed. Skills are compared in lower
  case.
- Knowing a branch skips its own reading, and not that of the branches around it or inside it.
  People go on knowing a branch after its reading is rewritten, until it's unticked in their form.
- Someone who is away keeps their claims, but gets no proposals and no card.

### Proposals and claims

Proposals stay within each person's time and skills. The search for a cut aims first to give
everyone something to do, then to place the most work, and then to need the least reading. It can
miss the best cut, above all in a large project.

- One person's arrival or departure can move most of the proposals, so claim whatever is agreed.
- **Cut again** searches afresh. It can place less work than before, and only the totals show that.
- No proposal moves after a reload, a new title or a claimed bundle, or when a task is done tonight
  by the person who had it. Work that this frees is proposed at once. But a form that marks a task
  done and also changes what fits, such as its minutes, may move proposals.
- A claim wins over time and skills, since it's the volunteer's own choice. If their done and
  claimed work runs over, the page says by how much, and proposes nothing more. A claim without the
  skill is marked on its row, and their entry and card name what's missing.

### Left over

An open task that's in no bundle is flagged, and the Left over panel says why. With nobody here,
it's just marked "waiting".

- It's **too large** if the task and its reading, by themselves, are longer than the whole evening
  of everyone here who has the skills, or of everyone here if nobody has those. The page names
  whoever comes closest, and offers to split it unless the parts would be too short or too many.
- Otherwise it **needs a skill** if nobody here has all of its skills.
- Otherwise it's **held up** if it waits for other work, and there's **no room** for it if it
  doesn't.

### Comes after

A task can come after any other tasks, and after branches. A branch comes after nothing, and a link
adds no reading. To come after a branch is to come after every task that's now inside it, at any
depth. So a link to a branch stays while that's empty or finished, and holds the task up again if
work is added there, moved in or reopened.

A task *waits for* each unfinished task that it comes after, and for all that those wait for. It's
only proposed to someone whose bundle has all of those. Any task may still be claimed or marked done
at any time.

**Making a link.** The task's form has a field, **Comes after**, which offers every other task and
every branch, as "Data (branch)".

- A name that's typed in full is taken as picked, if just one choice has it. It may be in any case.
  It's a choice's whole name, such as "Map › Setup", or failing that its title. If the text that's
  left in the field names no choice, or several, the form quotes it and isn't saved. Spaces alone
  don't count as text.
- A loop is refused, even through finished tasks, and the message names the tasks and branches in
  it. So a task can't come after a branch that it's in, and a move that would close a loop is
  refused too.

**Keeping links.** Renaming and moving keep them. Deleting an item drops its links, and makes no new
ones. After a split, each part comes after the one before. The first takes over what the whole came
after, and whatever came after the whole comes after the last.

**What the page shows.**

- A task's row names the unfinished tasks that it comes after, as in "A, B and C". It names a branch
  as in "Data (2 tasks left)", until none is left. If it comes after both a branch and a task inside
  it, it names both.
- Left over names the same for a task that's held up, is too large or needs a skill. It also says
  who has each task that it names, but not who has a branch's tasks.
- If a held-up task would fit someone who has nothing to do, their entry says so.
- A claim that waits for work outside its owner's bundle is a *held-up claim*. Its row is marked,
  and their entry and card name the tasks outside, and never a branch. It takes their time and
  counts as something to do, but the search doesn't try to give them what it waits for.

### Cards

Each person who is here and has something left to do gets a card. Its clock starts at the time that
they've spent, and the bar in their entry follows the same order.

The next task on a card is the first in the outline that waits for nothing still to be listed. Each
reading comes just before the first task that needs it, outermost first. Held-up claims go last, and
are ordered the same way. Each card is ordered by itself, so two people's held-up claims can be
listed so that each waits for the other.

### Work that's done

Set a task's Status to "Done tonight by" whoever did it, and its time is spent. "Done earlier"
counts for nobody.

When a task is marked Done tonight, its volunteer has read each branch then above it that has
minutes or notes, unless they knew it. Each branch counts once, at the minutes that it had when they
first read it. Their time, their card and the totals all go by that.

- That stays so when anything is moved, when a branch is edited or is deleted without the task, and
  when what they know is changed. A heading that's given reading afterward hasn't been read.
- Correcting the task's own minutes corrects their time. Deleting it, or giving it any other status,
  gives its time back, with any reading that only it needed.
- Removing a volunteer leaves their work Done earlier.
- The totals of work, reading and reading spared include what's been done tonight, even by someone
  who has gone home. The reading spared on that work goes by the branches that were above it then.
  "Tasks handed out" counts only unfinished ones.

### Wrap up

**Wrap up** lists everyone who has work, whether or not they're here. Tick what else was finished.
Those tasks, and the work that was done tonight, become Done earlier, and everyone has all their
time again. Unfinished claims stay with their owners.

- Only a wrap-up teaches people branches, so that they skip that reading next time. For work that
  was done tonight, it teaches just what was read for it. For a task that's ticked, it teaches the
  branches now above it that have minutes or notes, and nothing if it's already Done earlier.
- Unclaimed work is listed under whoever has it now. If Ana does a proposed task and leaves, it may
  be listed under Bo, and a tick would teach him. So mark it Done tonight before she goes.
- If the project changes while the list is open, the ticks that still apply are kept, and the page
  names the others. It also names any work done tonight that wasn't listed for that person, which
  waits for another wrap-up.

### Forms and Undo

- A form that moves a task, and also changes its status or its links, is judged by where the task
  ends up.
- In the fields for skills and in Comes after, typing the full name of something that's already
  chosen changes nothing. It heads the list as "already chosen", and a longer name can be picked
  below it.
- If an item or a volunteer changes while its form is open, as it can in another tab, the form can't
  save or delete it, and asks to be opened again. A change to a task's links only counts if the
  form's own Comes after was changed too. Otherwise the form leaves the links alone.
- The branches, tasks and people that a form offers follow the project as it is now. So if another
  project takes its place, what's saved is the choice that the form then shows.
- A delete or a removal asks first if it would end any claims. If it would then end one that its
  question didn't count, the form says so and does nothing. The next press asks afresh.
- The browser asks before you leave a half-filled form.
- Undo goes back up to 200 changes, until you reload or another tab makes one. **Take back**, on the
  notice of a change, is a change of its own, which Undo can reverse.

### Saving

The project is kept in the browser, with its links, its proposals and what's been read tonight. The
**Project** menu saves it to a file, or opens one. A browser that's killed can lose the last minute
of changes.

Older saves open with the times that they had. Those from before Comes after have no links, and in
those from before Done tonight, finished tasks are Done earlier.

If the browser's save can't be read, the page says so and shows the example. It offers no way back
to that save, so keep a file of any project that matters.

## What's proved, and what's only tested

The proofs stop short of the screen. What one job does, such as a split or a delete, is proved of
the function that does it. That a button asks for the right change, that the change goes to the
right function, and that the page shows the answer are only tested. That includes the colors,
totals, bars, cards, warnings and questions. Nor do the proofs rule out a panic.

What's proved of edits doesn't cover Undo, Redo, **Take back**, opening a file, loading the example
or starting a blank project. Those replace the whole project, and are only tested. So are saving,
that an older save keeps its times, and using two tabs at once.

### Of every cut

These are proved, whatever the search suggests or a saved file holds:

- No task is in two bundles, or twice in one.
- A person's time spent is the tasks that they've done tonight, and each branch that's recorded as
  read for those, once, at its recorded minutes. Their bundle adds its tasks, and every branch above
  any of them once, apart from those that they know or have read tonight.
- A task is only proposed to someone who is here and has all its skills, and only if their whole
  time, claimed work included, then fits their minutes.
- Nobody is proposed a task that waits for work outside their own bundle.
- A claimed task is in its owner's bundle, and finished work is in nobody's.
- No open task is left out while it could be added to somebody's bundle, and each one that's left
  out is given the right reason. "Too large" names whoever comes closest, with the right figures.
- Each part of the split that's offered, with its reading, would by itself fit the evening of
  whoever came closest. They may still lack its skills.

How good a cut is has only been tested. The search matches one that tries every possibility, on 159
small projects without links and 150 with them. It's also only tested that proposals hold still when
they should, and that freed work goes first to whoever has nothing to do.

### Of the cards

These are proved of the agenda that each card is drawn from:

- It lists each of the bundle's tasks and readings once, and nothing else. It leaves out headings,
  and the reading that was done tonight.
- It's in the order that "Cards" gives above. So no task is listed before one that it waits for, or
  before any task in a branch that it comes after.
- The claimed tasks are marked as claimed, and no others are.
- Its clock starts at the time spent, runs without a gap, and ends at the person's whole time.
- Of the reading above the tasks that are left, it says to skip just the branches that the person
  knows or has read tonight.

Telling two branches with one title apart is only tested.

### Of items, volunteers and their forms

These are proved:

- An item only changes or goes if its own form is saved, if it's an open task that's split, or if it
  or a branch around it is deleted. So adding, pasting and moving lose nothing.
- A form, a paste or a move that's refused changes nothing.
- A form only edits, moves or deletes an item, or sets its status, if its details are still as the
  form showed them. A branch's details don't include what's inside it, so a delete also takes tasks
  that were added while the form was open.
- An item's form that's saved stores its details, and its status and links if those were changed. It
  can't overwrite a status that it didn't show.
- Nobody has claimed, finished or read an item that's just been added.
- A delete takes the item, all that's inside it and the claims, links and tonight's work on those,
  and nothing else.
- A split's parts take the task's place in its branch, keep its skills and add up to its minutes.
- Only a volunteer's own form can remove them, change their name, time or skills, or untick a branch
  that they know. It can't if any of those has changed since it was opened.

It's only tested that a volunteer's form stores what was entered, and that an item lands in the
right place when it's added, pasted or moved. So is what the page makes of pasted and typed text:
its times, skills, indents, `after:` lines and names. That the paste box has its tab stops every
four columns was only checked by eye.

### Of claims

These are proved:

- Every claim is on a task that exists, by someone who is on the list.
- A claim only begins by a task's form, for the owner that's chosen there, or by **Claim**.
- A claim only ends if it's released, if its task is deleted or its owner finishes it, if its owner
  is removed, or if a form that showed that claim sets another status.
- A delete or a removal only ends claims that were counted for its question.
- The skills that someone is said to lack are just those that their claimed tasks need and that they
  don't have.

It's only tested that **Claim** takes the proposals on the screen, and that a question shows the
number that was counted.

### Of links

These are proved:

- No task comes after itself, directly or through other tasks and branches. Every link is from a
  task that exists to a task or a branch that does.
- A link is only made or dropped when its task's own form is saved, when a task is pasted or split,
  or when either end is deleted. The form must have shown the task's links as they are, and a delete
  makes no link.
- A split's parts are linked as "Comes after" says above.
- A task's row and Left over name just what it comes directly after, leaving out finished tasks and
  branches with no task left. "2 tasks left" counts a branch's unfinished tasks, at any depth.
- What's said to hold up a claim is just what it waits for outside the bundle.
- Someone's entry says that work for them is held up exactly when they're here with an empty bundle,
  and a held-up task fits their skills and the time that they have left.

That a split makes no loop is checked on every split. It's only tested that a link or a move is
refused just for a real loop, and that the message names it.

### Of tonight's work and Wrap up

These are proved:

- Work that's done tonight counts for just one person, who is on the list. It's only reopened, or
  given to someone else, by a form that showed it as it is. Removing its volunteer leaves it Done
  earlier.
- A form that marks a task Done tonight records just the branches then above it that have minutes or
  notes. Each is read unless it's known, and has its minutes then, or those that it took them
  earlier tonight.
- That record stays just as it is for as long as the task is done tonight by the same person, and
  nothing is recorded for any other task. Moving things, or editing a branch or what someone knows,
  never changes anyone's time spent.
- A wrap-up only finishes a task that's ticked, or that was done tonight by the person it's listed
  under. It skips the task if that person or the task has since been renamed, or if someone else has
  claimed or done it. It doesn't check who the task is now proposed to.
- Afterward, the work that it listed under someone no longer counts as their time spent, unless they
  or the task had been renamed.
- A task that a wrap-up finishes teaches its volunteer what "Wrap up" says above, and a wrap-up
  teaches nobody more than the tasks listed under them do.

Who and what a wrap-up lists is only tested.

## The code

It's all in site/src. `stet test` runs the tests, and most of the page's need Chromium. `stet prove`
checks the proofs. A change has to pass `stet prove --thorough` and
`stet test --thorough --scripts`.

| Files | What they do |
|-|-|
| outline, links, volunteer, visits | They have the pieces of a project. A visit records a branch that was above a task when that was done tonight. |
| project, and its parts in project/ | They keep those pieces in step. The parts are items, splitting, work_left, statuses, teaching, volunteers and saved_form. |
| change, item_entry, conflict | They have the changes that the page can ask for, what each may touch, and why one is refused. |
| outline_text, time_text, paste | They read pasted lines, read their times, and add the result to a project. |
| waits, spent, bundle, plan, leftovers, agenda | They have the rules for a cut and its cards. |
| puzzle, search | They look for a good cut, but only make offers to a plan. |
| evening, tidy | They have what's saved, decide when to search again, and tidy a save as it's read. |
| workload, totals, explanations, wording | They work out the figures and the sentences that the views show. |
| sample | It builds the example. |
| desk | It has the page's state, its storage and Undo. |
| app, and the rest | They're the views. |

A file's own tests are beside it. The page tests that cross several views are filed by subject:

| Tests | What they cover |
|-|-|
| app | They run the evening above, and try the page on a phone and at random. |
| comes_after | They check how linked tasks are cut and shown. |
| loops | They try each way of closing a loop. |
| retyping | They type the name of something that's already chosen. |
| done_tonight | They check time that's spent, and reading that's been done. |
| saving | They open files, older saves and damaged ones. |

helpers.tests and pages.tests have the projects and the steps that tests share. `Diary`, in
diary.tests, and the `plain_` helpers are slow models, so keep them apart from the code that they
check.

The page uses Stet's look, tree view, dialogs, menus, tabs, toasts, tooltips, shortcuts,
MultiSelect, CodeField, uploads, icons and undo. It leaves out these parts:

- **data_table,** since there's no table. The volunteers are a short list of bars, with nothing to
  sort or filter.
- **sortable,** since the tree view moves the outline's rows, and nothing else has an order to set.
- **panes,** which fill a box of fixed size. This page scrolls, and is one column on a phone.
- **avatar,** which picks a color from the name. A volunteer's mark has to match their bundle.

## Saves that are edited by hand

A saved project is checked as it's read, from the browser or a file. Its links may be listed in any
order, but it's refused if any of these is so:

- Its outline is malformed.
- A claim or tonight's work has no task or no volunteer.
- Tonight's work isn't finished, or a task that's claimed or is yet to be added is marked as done.
- Its links have a loop, or don't each go from a task to a task or a branch.
- One of its `readings` isn't for a task that its reader has done tonight, or is of a branch that's
  yet to be added, or one branch took one person two lengths of time.

The rest is tidied. Skills are treated as if they'd been typed. Where volunteers share a name, the
first keeps it, and each later one gets the lowest number from 2 that makes a name nobody has. It's
proved that tidying changes no task's status, and the names and skills are only tested.

A save is also refused if the outline's `next_id`, or the volunteers', is over
9,000,000,000,000,000,000. Only a hand edit gets near that. It's proved that no change takes a
project past it: the page says that it has run out of ids, rather than save what it couldn't open.
