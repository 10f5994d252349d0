# Work in Evening Pieces

A project outline that cuts itself into assignments for a volunteer night. Each person gets a bundle
of nearby tasks that fits their time and skills, counting the background that they must read first.
It runs in the browser and has no server. It's written in Stet, whose pages are experimental, and
it has only been tried in Chromium.

    stet run --watch    # serves it at http://127.0.0.1:8080, and needs Node 22.15 or later
    stet test           # most page tests need Chromium
    stet prove
    stet release        # writes the site to site/dist

## Using it

It opens on an example. Choose **Start your own**, and then:

1. **Outline the work.** A task has minutes and skills. A branch has the reading that comes before
   anything inside it. Add them one at a time, drag them about, or **Paste** indented text:

       Food pantry finder 15m
         > Read the README.
         Fix the search box 40m #javascript
         Tell the pantries 15m
           after: Fix the search box

2. **Add whoever turns up,** with their minutes, their skills and the branches that they already
   know. The outline takes on their colors. A task that's too large for anyone is flagged, with an
   offer to split it.
3. **Claim** a bundle once its volunteer agrees. Until then it's a proposal, and may move.
4. **Print cards.** Each is one person's agenda, with the reading before the tasks that need it.
5. **Mark work as it's finished,** by setting its Status to "Done tonight by" whoever did it. That
   time stays spent, and their card carries on from there. "Done earlier" counts for nobody.
6. **Wrap up.** It lists everyone who has work, here or not. Tick what else was finished. All of it
   becomes Done earlier, and next time those people skip that reading and have all their time.

Undo goes back up to 200 changes, until you reload or another tab makes one. The project is kept in
the browser, and **Project** saves it to a file. The browser asks before you leave a half-filled
form.

## Pasted text

A line's time comes at its end, before or after its skills: `45m`, `1.5h`, `1 hr. 30 min` or
`1 hour and 30 minutes`. A unit may have a period after it.

- A paste is refused, with a line number, if a title would still end in a time with a unit, apart
  from punctuation, signs such as "+", and "and". That refuses `Pins 1h + 30m`, and also
  `Stops within 400m 30m`, which needs rewording. A line that has no time and ends like `1:30` is
  refused too.
- Anything else stays in the title, and counts for no time. That's the number in `Phase 2`, and the
  "5 min" in `Record a 5 min video 30m`. But it's also the "20" in a branch `Map 20`, and the days
  in `Pins 2 days 3 hours`, and the page doesn't warn of those.
- A line's indent is the column where the box shows it starting, with a tab stop every four columns.
  That decides what a task, a branch or an `after:` line is under. A note belongs to the last task
  or branch before it, whatever its indent.

## What's been read tonight

When a task is marked Done tonight, its volunteer has read each branch then above it that has
minutes or notes, unless they knew it. Each branch counts once, at the minutes that it had when they
first read it. Their time, their card, the totals and Wrap up all go by that.

- It stays so when anything is moved, when a branch is edited or is deleted without the task, and
  when what they know is changed. A heading that's given reading afterward hasn't been read.
- Correcting the task's own minutes corrects their time. Reopening or deleting it gives its time
  back, with any reading that only it needed. So does giving it any other status.
- A wrap-up teaches just what was read for work that was done tonight. For a task that's ticked, it
  teaches the branches that are now above it, and nothing if it's already Done earlier.
- A form that both moves a task and marks it done is judged by where it ends up.
- This is saved and can be undone. An older save opens with the times that it had.

## What comes first

A task's form has **Comes after**, for any other tasks in the outline, and for branches. Coming
after a branch means coming after every task that's now inside it, at any depth. So a task that's
added, pasted or moved in counts, and one that's moved out doesn't. A branch comes after nothing.

A task *waits for* each unfinished task that it comes after, and for all that those wait for.
Finished work holds nothing up, and any task may be marked done at any time. A link adds no reading.

- A task's row names the unfinished tasks that it comes after, as in "A, B and C". It names a branch
  in place of its tasks, as in "Data (2 tasks left)", until none is left.
- A name that's typed in full in **Comes after** is taken as picked, if just one choice has it. If
  the text that's left there names no choice, or several, the form quotes it and isn't saved. Spaces
  alone don't count as text.
- There and in the fields for skills, the full name of something that's already chosen adds nothing
  and removes nothing. It heads the list as "already chosen", and a longer name can be picked below.
- A loop is refused, even through finished tasks, and the message names the tasks and branches in
  it. So a task can't come after a branch that it's in, and a move that would close a loop is
  refused too.
- In pasted text, a line `after: Title` under a task names what it comes after. That exact title is
  looked for among the pasted tasks, the outline's tasks, the pasted branches and the outline's
  branches, in that order. No match, several matches in the first of those to have any, a loop, or
  such a line under a branch refuses the paste, with a line number.
- Renaming and moving keep links. Deleting an item drops its links, and makes no new ones.
- After a split, each part comes after the one before. The first takes over what the whole came
  after, and whatever came after the whole comes after the last.
- Links are saved and can be undone. Older saves have none. A save with a loop, or with a link that
  doesn't go from a task to a task or a branch, is refused.
- A task is proposed only if all that it waits for is in the same person's bundle.
- When a task is done tonight by the person who had it, no proposal moves, and whatever can now be
  proposed is added at once.
- An open task that's left out and waits for something is "held up", in place of "no room". Left
  over names what its row does, and who has each task that it names. If it would fit someone who has
  nothing to do, their entry says so.
- A claim still wins. If it waits for something outside its owner's bundle, it's a *held-up claim*.
  Its row is marked, and their entry and card name the tasks outside, and never a branch.
- The next task on a card is the first in the outline that waits for nothing still to be listed.
  Held-up claims go last, ordered the same way. Each reading comes just before the first task that
  needs it, outermost first. The time bar follows the card.

## The rules

The proofs stop short of the screen. That a button asks for the right change, that the change goes
to the right function, and that the page shows the answer are only tested. Nor do the proofs rule
out a panic.

These are proved of every cut, whatever the search suggests or a saved file holds:

- No task is in two bundles, or twice in one.
- A person's time spent is the tasks that they've done tonight, and each branch that's recorded as
  read for those, once, at its recorded minutes. Their bundle adds its tasks, and every branch above
  any of them once, apart from those that they know or have read tonight.
- A task is only proposed to someone who is here and has all its skills, and only if all of that,
  claimed work included, then fits their time.
- Nobody is proposed a task that waits for work outside their own bundle. So a task that comes after
  a branch is only proposed to someone who has every unfinished task that's now in it.
- Finished work is never handed out. Work that's done tonight counts for just one person, who is on
  the list.
- A claimed task is in its owner's bundle.
- No open task is left out while it could be added to somebody's bundle.
- Every open task that's left out is given the right reason: too large, needs a skill, held up, no
  room, or nobody here.
- "Too large" names whoever comes closest, the time that they'd need and the time that they have.
  That's their whole evening, whatever they've spent.

These are proved of the agenda that each card is drawn from:

- It lists each of the bundle's tasks and readings once, and nothing else. It leaves out the reading
  that was done tonight, and a branch that has neither minutes nor notes.
- No task is listed before one that it waits for, or before any task in a branch that it comes
  after.
- Held-up claims go last. Otherwise, the next task is the first in the outline that waits for
  nothing still to be listed.
- Each reading comes just before the first task that needs it, outermost first.
- The claimed tasks are marked as claimed, and no others are.
- Its clock starts at the time spent, runs without a gap, and ends at the person's whole time.
- Of the reading above the tasks that are left, it says to skip just the branches that the person
  knows or has read tonight. Telling two branches with one title apart is only tested.

These are proved of every edit to a project. They don't cover Undo, Redo, **Take back**, opening a
file, loading the example or starting a blank project. Those replace the whole project, and are only
tested.

- An item only changes or goes if its own form is saved, if it's an open task that's split, or if it
  or a branch around it is deleted. So adding, pasting and moving lose nothing.
- A form only edits or deletes an item, or sets its status, if its details are still as the form
  showed them. A branch's details don't include what's inside it, so a delete also takes tasks that
  were added while the form was open.
- A wrap-up only finishes a task that's ticked, or that was done tonight by the person it's listed
  under. It skips the task if that person or the task has since been renamed, or if someone else has
  claimed or done it. It doesn't check who the task is now proposed to.
- After a wrap-up, the work that it listed under someone no longer counts as their time spent,
  unless they or the task had been renamed.
- Work that's done tonight is only reopened, or given to someone else, by a form that showed it as
  it is. Removing its volunteer leaves it Done earlier.
- What's recorded as read for a task stays just as it is for as long as the task is done tonight by
  the same person. Nothing is recorded for any other task.
- Moving things, or editing a branch or what someone knows, never changes anyone's time spent.
- A wrap-up teaches someone nothing but what the tasks listed under them do. For work that was done
  tonight, that's only what they read for it.
- Only a volunteer's own form can remove them, change their name, time or skills, or untick a branch
  that they know. It can't if any of those has changed since it was opened.
- A claim only ends if it's released, if its task is deleted or its owner finishes it, if its owner
  is removed, or if a form that showed that claim sets another status.
- Deleting an item or removing a volunteer only ends claims that were counted for its question. That
  the question shows their number is only tested.
- A claim only begins by a task's form, for the owner that's chosen there, or by **Claim**. That
  **Claim** takes the proposals on the screen is only tested.
- Every claim is on a task that exists, by someone who is on the list.
- No task comes after itself, directly or through other tasks and branches, and every link is from a
  task that exists to a task or a branch that does. That a link or a move is only refused for a real
  loop, and that the message names it, is only tested.
- A link is only made or dropped when its task's own form is saved, when a task is pasted or split,
  or when either end is deleted. The form must have shown the task's links as they are. So renaming,
  moving and finishing keep every link.

These are proved of the function that does each job:

- A form or a move that's refused changes nothing.
- An item's form that's saved stores its details, and its status and links if those were changed. It
  can't overwrite a status that it didn't show, or move an item whose details have changed. That a
  volunteer's form stores what was entered is only tested.
- A form that marks a task Done tonight records just the branches then above it that have minutes or
  notes. Each is read unless it's known, and has its minutes then, or those that it took them
  earlier tonight.
- Nobody has claimed, finished or read an item that's just been added.
- A delete takes the item, all that's inside it and the claims, links and tonight's work on those,
  and nothing else. It makes no link.
- The skills that someone is said to lack are just those that their claimed tasks need and that they
  don't have.
- What's said to hold up a claim is just what it waits for outside the bundle.
- A task's row and Left over name just what it comes directly after, leaving out finished tasks and
  branches with no task left. "2 tasks left" counts a branch's unfinished tasks, at any depth.
- Someone's entry says that work for them is held up exactly when they're here with an empty bundle,
  and a held-up task fits their skills and the time that they have left.
- A split's parts take the task's place in its branch, keep its skills and add up to its minutes.
  They're linked as "What comes first" says. That this makes no loop is checked on every split.
- Each part of the split that's offered, with its reading, would by itself fit the evening of
  whoever came closest. They may still lack its skills.
- Finishing a task in a wrap-up teaches the finisher all that they read for it tonight. If it wasn't
  finished yet, it teaches the branches above it that have minutes or notes.

**A saved project is checked as it's read,** from the browser or a file. It's refused if its outline
is malformed, if a claim or tonight's work has no task or no volunteer, if tonight's work isn't
finished, if it marks as done a task that's claimed or is yet to be added, or if its links have a
loop or don't each go from a task to a task or a branch. Links may be listed in any order. It's
refused if a reading isn't for a task that its reader has done tonight, is of a branch that's yet to
be added, or took one person two lengths of time.

It's also refused if the outline's `next_id`, or the volunteers', is over
**9,000,000,000,000,000,000**. Only a hand edit gets near that. It's proved that no change takes a
project past it: the page says that it has run out of ids, rather than save what it couldn't open.

The rest is tidied. Skills are treated as if they'd been typed. Where volunteers share a name, the
first keeps it, and each later one gets the lowest number from 2 that makes a name nobody has. It's
proved that tidying changes no task's status, and the names and skills are only tested.

These are only tested:

- **How good the cut is.** The search aims first to give everyone something to do, then to place the
  most work, then to need the least reading. It matches a search of every possibility on 159 small
  projects without links and 150 with them, but it can miss the best cut, above all of a large one.
  **Cut again** tries afresh.
- **That proposals hold still** after a reload, a new title, somebody else's **Claim**, or a task in
  a bundle being done tonight by its volunteer, and that the work this frees goes first to whoever
  has nothing to do.
- **Where an item lands** when it's added, pasted or moved, and that the others stay in their
  branches.
- **All that the page shows:** the colors, totals, bars, cards and warnings, who is in a wrap-up,
  and the questions before a delete.
- **Pasting and typing:** reading the times and indents in pasted text, making a link for each
  `after:` line, finding the task or branch that a name refers to, refusing text that names none or
  several, and that retyping a chosen name changes nothing. That the paste box has its tab stops
  every four columns was only checked by eye.
- **Saving,** in the browser or to a file, that an older save keeps its times, and using two tabs at
  once.

## Where the brief was silent

- Knowing a branch skips that branch's reading alone, and not that of those around it or inside it.
- A claim wins over time and skills, since it's the volunteer's own choice. If done and claimed work
  runs over, the page says by how much and proposes nothing more. A claim without the skill is
  marked on its row, and the volunteer's entry and card name what's missing.
- Someone who is away keeps their claims, but gets no proposals and no card. Nor is there a card for
  someone with nothing left to do.
- The totals of work, reading and reading spared include what's been done tonight, even by someone
  who has left. The reading spared on such work goes by the branches that were above it then.
  "Tasks handed out" counts unfinished ones.
- Only a wrap-up teaches reading. Finished tasks in saves from before Done tonight are Done earlier.
- A form that marks a task done and also changes what fits, such as its minutes, may move proposals.
- People go on knowing a branch after its reading is rewritten, until it's unticked in their form.
- Beyond twelve people the colors repeat, and names tell them apart.
- A browser that's killed can lose the last minute of changes.
- "Too large" means that the task and its reading, by themselves, are too long for everyone here who
  has the skills. If nobody has those, it means too long for everyone here.
- Skills are compared in lower case, and two volunteers can't share a name, however its accents were
  typed. The page sees to those as they're entered.
- Where two rows have one title, cards and lists name each by its branches too, as in "Map › Setup".
- In pasted text, a tag at the end of a line is a skill if it has a letter, so `#3d` is and `#12`
  isn't.
- An `after:` line is in lower case, and may have a bullet. It belongs to the nearest line above
  that's indented no further than it is. A finished task's title matches too.
- **Comes after** offers every branch, as "Data (branch)", even one that would make a loop. A form
  that both moves a task and changes its links is judged by where it ends up.
- A typed name may be in any case. It's a choice's whole name, such as "Map › Setup", or failing that
  its title.
- A task that comes after both a branch and a task inside it keeps both links, and names both. Left
  over doesn't say who has a branch's tasks.
- A link to a branch stays while that's empty or finished, and holds the task up again if work is
  added there or reopened.
- Left over also names what a task waits for if it's too large or needs a skill.
- A held-up claim takes its owner's time and counts as something to do. The search doesn't try to
  give them what it waits for.
- A form leaves a task's links alone unless its "Comes after" was changed. If it was, and they've
  also changed elsewhere, it asks to be opened again.
- If an item or a volunteer changes while its form is open, the form can't save or delete it, and
  asks to be opened again. A wrap-up keeps the ticks that still apply, and names the others. It also
  names any work done tonight that it didn't list for that person, which waits for another wrap-up.
- If a delete or a removal would end a claim that its question didn't count, the form says so and
  does nothing. The next press asks afresh.
- The branches, tasks and people that a form offers follow the project as it is now. So if another
  project takes its place, what's saved is the choice that the form then shows.
- **Take back** is a change of its own, which Undo can reverse.
- A task or a reading has at most 9,999 minutes, and a volunteer at most a day.

## The code

It's all in site/src, and each file's tests are beside it.

| Files | What they do |
|-|-|
| outline, links, volunteer, reading, project | What the organizer writes down, and the rules for changing it |
| change, item_entry, conflict | The changes that the page can ask for, what each may touch, and why one is refused |
| waits, spent, bundle, plan, leftovers, agenda | The rules for a cut and its cards, with their claims |
| puzzle, search, evening | The search, which only makes offers to a plan, and what's saved |
| tidy, totals, outline_text, wording, sample | Other plain functions |
| desk | The page's state, its storage and Undo |
| app, and the rest | The views |

The page uses Stet's look, tree view, dialogs, menus, tabs, toasts, tooltips, shortcuts,
MultiSelect, CodeField, uploads, icons and undo. It leaves out these parts:

- **data_table,** since there's no table. The volunteers are a short list of bars, with nothing to
  sort or filter.
- **sortable,** since the tree view moves the outline's rows, and nothing else has an order to set.
- **panes,** which fill a box of fixed size. This page scrolls, and is one column on a phone.
- **avatar,** which picks a color from the name. A volunteer's mark has to match their bundle.
