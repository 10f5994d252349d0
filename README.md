# Work in Evening Pieces

A project outline that cuts itself into assignments for a volunteer night. Each person gets a bundle
of nearby tasks that fits their time and skills, counting the background that they must read first.
It runs in the browser and has no server. It's written in Stet, whose pages are experimental, and
it has only been tried in Chromium.

    stet run --watch    # serves it at http://127.0.0.1:8080, and needs Node 22.15 or later
    stet test           # most page tests need Chromium
    stet prove
    stet release        # writes the site to site/dist

## Using it

It opens on an example. Choose **Start your own**, and then:

1. **Outline the work.** A task has minutes and skills. A branch has the reading that comes before
   anything inside it. Add them one at a time, drag them about, or **Paste** indented text:

       Food pantry finder 15m
         > Read the README.
         Fix the search box 40m #javascript

2. **Add whoever turns up,** with their minutes, their skills and the branches that they already
   know. The outline takes on their colors. A task that's too large for anyone is flagged, with an
   offer to split it.
3. **Claim** a bundle once its volunteer agrees. Until then it's a proposal, and may move.
4. **Print cards.** Each is one person's agenda, with the reading before the tasks that need it.
5. **Wrap up.** Tick what was finished, and next time those people skip that reading.

Undo goes back up to 200 changes, until you reload or another tab makes one. The project is kept in
the browser, and **Project** saves it to a file.

## The rules

These are proved of every plan, whatever the search suggests or a saved file holds:

- No task is in two bundles, or twice in one.
- A bundle's time is its tasks plus the reading of every branch above them, once each, apart from
  the branches that its volunteer knows.
- A task is only proposed to someone who is here and has all its skills, and only if their whole
  bundle, claimed work included, then fits their time. Finished work is never handed out.
- A claimed task is in its owner's bundle.
- No open task is left out while it could be added to somebody's bundle.
- Every open task that's left out has a reason, and that's the right one of: too large, needs a
  skill, no room, or nobody here. The figures that explain "too large" are only tested.

These are proved of each change to a project:

- A claim only ends if it's released or handed to someone else, if its task is finished or deleted,
  or if its owner is removed. Undo and opening another project replace the whole project, claims
  and all, and are only tested.
- Adding, editing or moving an item loses no other. Deleting one takes just what's inside it.

The proofs are about calls that return, and don't rule out a panic.

The rest is only tested:

- **How good the cut is.** The search aims first to give everyone something to do, then to place the
  most work, then to need the least reading. It matches a search of every possibility on 159 small
  projects, but it can miss the best cut, above all of a large one. **Cut again** tries afresh.
- **That proposals hold still** after a reload, a new title, or somebody else's **Claim**.
- **All that the page shows and does:** the colors, totals, bars and cards, the forms, pasted text,
  splitting, wrapping up, files, and two tabs at once.

## Where the brief was silent

- Knowing a branch skips that branch's reading alone, and not that of those around it or inside it.
- A claim wins over time and skills, since it's the volunteer's own choice. If claimed work runs
  over, the page says by how much and proposes nothing more. A claim without the skill isn't marked.
- Someone who is away keeps their claims, but gets no proposals and no card.
- "Too large" means that the task and its reading, by themselves, are too long for everyone here who
  has the skills. If nobody has those, it means too long for everyone here.
- A finished task takes up nobody's time. So if you mark one done partway through an evening, lower
  that person's minutes to what they have left.
- Skills are compared in lower case. Two volunteers can't share a name. Colors repeat after twelve.
- A task or a reading has at most 9,999 minutes, and a volunteer at most a day.

## The code

It's all in site/src, and each file's tests are beside it.

| Files | What they do |
|-|-|
| outline, volunteer, project | What the organizer writes down, and the rules for changing it |
| bundle, plan, leftovers | The rules for a cut, with their claims |
| puzzle, search, evening | The search, which only makes offers to a plan, and what's saved |
| agenda, totals, outline_text, item_entry, wording, sample | Other plain functions |
| desk | The page's state, its storage and Undo |
| app, and the rest | The views |

The page uses Stet's look, tree view, dialogs, menus, tabs, toasts, tooltips, shortcuts, MultiSelect,
CodeField, uploads, icons and undo. It leaves out these parts:

- **data_table,** since there's no table. The volunteers are a short list of bars, with nothing to
  sort or filter.
- **sortable,** since the tree view moves the outline's rows, and nothing else has an order to set.
- **panes,** which fill a box of fixed size. This page scrolls, and is one column on a phone.
- **avatar,** which picks a color from the name. A volunteer's mark has to match their bundle.
