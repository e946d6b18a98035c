# Parts Drawing Callouts

This web page is for the author of a parts catalog. You click the pieces in an exploded drawing of a
made-up seed planter, and give them part numbers. The page works out how many of each part the
machine takes, lays out the catalog page, and lists where it disagrees with engineering's parts
list.

- A **balloon** is a numbered circle at the drawing's edge. A line, its *leader*, ends in a dot on
  the piece that it stands for.
- A **callout** is the number in a balloon. The catalog lists the part under that number, as its
  *ref*.
- A **kit** is a group of pieces that are sold together, under a part number of its own. Its balloon
  is square. A group can also be a *repeat*, which is drawn once but used several times, or once in
  every row. Groups can hold other groups.
- A **halo** is the patch of color behind a group's pieces. A repeat's halo also has a label, such
  as "× 2".

Your work and engineering's list together are the *job*, which is kept in your browser.

## Make your first catalog

Run this in the project's folder, and open the address that it prints:

    stet run --watch

The page has no server. It's written in Stet, whose pages are experimental, and has only been tried
in Chromium.

A first visit finds a sample job half done, with 44 of 48 pieces numbered and 9 disagreements. These
steps finish it. If you've already changed it, first choose **Go back to the sample job** in the ⋯
menu.

1. Press **Select the next**, and then **Use SD-412, Hopper lid**. Do the same twice more, for the
   closing wheels and the row cleaner wheel. You could also click a piece and type its number.
2. The pivot bolts' number has two digits swapped. Press **Change it to HW-1025**.
3. The seal belongs in a kit. Click **SD-434 Meter seal** among the disagreements, press
   **Move to**, and choose **Meter wear kit**.
4. One rivet is drawn for six. Click **HW-0406 Rivet, 1/4 in**, press **Repeat**, enter 6, and press
   **Save the group**.
5. Nobody drew the drive chain. Under SD-455, press **Add as not shown**, choose the group
   **Row unit**, and press **Save the part**.
6. Engineering counts two spare knobs. Press **Add a part not shown**, enter SD-446 and a count of
   2, and press **Save the part**. The page now says "The drawing and the parts list agree."
7. Open **Catalog page** and press **Renumber clockwise**. Then press **Print** or **Download CSV**.

The catalog is no longer a draft. It downloads as catalog-page.csv, and lists 41 parts, among them
these:

    Ref,Part number,Description,Quantity,Sold alone,Remarks
    2,FR-100,"Toolbar, 7 in square",1,Yes,
    9,SD-446,Knob,8,Yes,Quantity includes 2 not shown.
    12,SD-436,Meter brush,6,No,Not sold alone. In kit 13 (KT-430).
    13,KT-430,Meter wear kit,6,Yes,"Includes refs 12, 14."
    41,SD-455,"Drive chain, 64 link",6,Yes,Not shown.

For a job of your own, start from a blank drawing in the ⋯ menu, and paste or open your list on the
**Parts list** screen. That screen puts both counts side by side, and downloads the disagreements.

## What's proved, and what's only tested

A rule that's proved holds for every way of numbering and grouping the pieces, and for every list
that's accepted. The proofs cover what the page works out. That the screens, the printed sheets and
the downloads show it is only tested, and so is any wording that isn't quoted here. No proof rules
out a crash or a hang.

### The brief's rules are proved

- **Identical parts share one callout.** Two balloons have the same callout exactly when they have
  the same part number. Each part in the job has one catalog line, with that callout, and no other
  part has any. The lines, and the refs that a kit includes, are in rising order.
- **Balloons never overlap.** No two touch, and all are on the sheet. Each drawn piece with a number
  has one, as does each kit with something drawn in it, and nothing else does.
- **Quantities multiply exactly.** A line's quantity is what you'd count on the real machine,
  however large, and so is the share of it that isn't shown. A kit includes each part that's in it,
  at any depth, with its callout and its count for one kit. If two kits of one number differ, the
  catalog describes just one.
- **A piece that's sold only in a kit is never orderable alone.** A part is orderable exactly when a
  piece of it is outside every kit, and engineering doesn't sell it only in a kit. Any other part's
  remark begins "Not sold alone." It points to the nearest kit around each of its pieces, and to any
  that engineering names, and there's always at least one.
- **No disagreement is missed or made up.** The page compares a part's total, the kits that it's
  sold only in, its count in each of those, and the contents of kits that share a number. Each is
  reported once, exactly when it differs, with the true counts and kits.

Kits aren't compared for a part that one side lacks, and the counts in them only once the total and
the kits agree. **Nothing checks which kits also hold a part that both sides sell alone,** so even a
finished catalog can show such a part in a kit where it doesn't belong.

### These are proved too

A *change* here is one edit to the pieces, groups, rows or callouts. Undo, Redo, opening a file,
starting over and another tab's save can replace all of those, and what they leave is only tested.

- **An unfinished catalog is a draft.** It has a notice, and "draft" in its download's name, exactly
  when the list can't be used, something disagrees or a piece has no number.
- **A finished catalog matches engineering.** It has every part that engineering lists one or more
  of, with that total, and a line for every kit that it points to. A part that's sold only in kits
  has engineering's kits, and engineering's count in each.
- **A piece that isn't shown counts as drawn ones would.** If you drew it as many times as its
  count, in the same group, no total, count in a kit or kind of disagreement would change, and the
  same parts would be outside every kit.
- **A line's remarks end with "Not shown." exactly when no balloon has its callout.**
- **A change loses no piece.** Numbering changes just the chosen pieces' numbers, and never leaves
  an unshown piece without one. Adding, recounting or removing an unshown piece touches no other.
  Every other change keeps each piece, its number and its count. A refused change leaves the work as
  it was.
- **A part keeps its callout** while it's in the job, unless you renumber or type another. One that
  you typed outlasts renumbering too, and is marked as typed until its part leaves the job or you
  press **Let the page choose**, which takes off just the mark.
- **Typing a callout gives the part that one, and changes nothing else,** not even a disagreement or
  another part's callout. A number from 1 to 999 is refused exactly when another part has it, or the
  part isn't in the job.
- **No change puts a kit inside one of its own number,** at any depth. That's checked on every
  change, and the check is proved right.
- **No job is replaced without a yes** to the page's question, whether by a file, the sample or a
  blank drawing. Undo and Redo don't ask.
- **A newer list isn't overwritten.** A readable list is refused exactly when the job's list differs
  from the one that its form began with. Either way, the rest of the job is untouched.
- **No two groups have the same label** in a list of groups, and none is "No group".
- **No column of engineering's list is guessed.** Each one that's read has the best heading for its
  role, with no tie, and one is taken as absent only if no heading fits. A list that's accepted
  breaks none of the rules below on "kit" and "sold" in headings, or on line breaks in cells.
- **No row of that list is dropped.** The list has just the parts that its rows name, each with the
  sum of its rows. A part's kits are those that its rows name, other than itself, each with the sum
  of those rows. No word for yes or no is taken for a kit.

### These are only tested

- **It isn't proved that a change makes the groups that you asked for,** or keeps the other groups,
  though quantities depend on them. Generated changes are compared with a separate model, which also
  says which have to be refused, and which callouts new and renumbered parts get. Which way is
  clockwise is tested by an example.
- A group's form is tried against generated changes from another tab. The other rules on tabs,
  saving, Undo, the forms, the pointer and the keys are tested by examples. Those include which
  buttons give a yes, and which list a form began with.
- Splitting engineering's list into rows, which headings and words are known, its descriptions, and
  accepting a sound list in any order of columns are tested. So is the guess at a mistyped number.
- Leaders don't cross, and arranging them comes to an end. Their dots and the "×" labels are judged
  from the painted shapes, for generated jobs and the fullest sheets. Chromium also measures the
  balloons, and that a three-digit callout fits in one.
- The catalog and its download are read back for generated jobs, and for the fullest, which has 188
  lines. A generated job is also compared with a twin whose unshown pieces are drawn.
- Long text stays in its column on A4, and the finished sample prints on one sheet. A list of 140
  lines is read back from Chromium's PDF, for A4 both ways up and for Letter. Other browsers may
  break the columns differently, and no printer or spreadsheet has been tried.

## The other rules, and the limits

The planter is the only drawing. A machine has 1 to 64 rows, and a group repeats 1 to 999 times. A
job has at most 40 groups, and at most 100 unshown pieces, each with a number and a count from 1 to
999. No "every row" group is inside another, and no kit shares a number with a piece. No group is
empty, no two groups or pieces share an id, and the job has each of the planter's pieces once. The
page checks all of this on every change, and whenever it reads a job.

### Selecting and numbering

Shift-click or drag a box to select several pieces, or turn on **Select several**. A kit's balloon
selects the kit, but with Shift or **Select several** it selects the kit's pieces. Click a
disagreement to see its pieces. Scroll to zoom, after which a drag pans and a Shift-drag selects.
`?` lists the keys.

Parts are identical when they have the same number, whatever they look like, and case is ignored. A
number's field also searches engineering's list by name. Enter takes the highlighted match, so SD-41
becomes SD-412, while **Assign** keeps what you typed. When the page puts the cursor in a one-line
field, it selects the value, so that typing replaces it. It never selects the parts list's text.

### Groups

**Every row**, **Repeat** and **Kit** make a group of the selection, and **Move to** or the Groups
tree rearranges groups. **Repeat** on a single piece or a selected group repeats only that, inside
every group that holds it, so to repeat a piece's kit, select the kit. Any other new group goes
around each group whose pieces are all selected. To add pieces to a kit that's there, use **Move
to**.

When several pieces are grouped or moved, all of a group's drawn pieces are enough to take it whole.
A group with nothing drawn comes along only if all its pieces are selected, or it's inside one
that's taken whole. A single piece or a selected group takes no unshown piece from beside it.

A group lasts while it holds anything, but has no halo or label while nothing in it is drawn. Where
groups share a name, a list of them adds each one's kind, where it is and what it holds, and then
"#2" if that's the same too.

A leader's dot touches no piece that its balloon doesn't stand for. A kit's dot is clear of every
piece, on a part of its halo that no other halo or balloon hides. **Where there's no such place, it
ends on one of the kit's own pieces.** That can happen when its neighbors' halos cover it, or when
it holds four levels of groups, since halos stop growing at the fourth. A "×" label covers no
balloon or dot, and covers a leader only if there's no other room around its halo.

### Parts that aren't shown

**Add a part not shown** lists a part that nobody draws, and each "nothing has this number"
disagreement offers the same form. The count is for one copy of the piece's group, if it has one,
and the form shows the part's total before you save. An unshown piece's number may be one that only
engineering uses for a kit, as a drawn piece's may. "48 of 48 pieces numbered" leaves it out. The
sum behind a quantity says "not shown" for it, and for a kit with nothing drawn.

Select one in the Groups tree or by its part's disagreement, to change, move, group or remove it. In
the tree, Shift or **Select several** adds it to the selection. Selecting every piece, or a group's
pieces, includes it. **Remove the number** clears only the drawn pieces in a selection.

An unshown part has no description unless engineering gives one, even in a finished catalog. A part
that's also drawn falls back on its shape's name.

### Callouts

A new part takes the lowest callout that's free. **Renumber clockwise** numbers the parts from 1,
and skips the typed callouts. The parts with no balloon come last, in order of their numbers as
text.

To type a callout, select one numbered piece, shown or not, or a kit. Enter digits alone in
**Callout**, and press **Set callout**. To pin the one that a part has, set it as it is. To use one
that another part has, give that part a free one first. Refs may then skip numbers.

A typed callout belongs to the part number, and outlasts a new parts list. It's forgotten when that
number leaves the job, as when its only piece is given another number or its kit is ungrouped.

### The catalog

The catalog prints the job's quantities, even where engineering's differ. A part that's sold alone
and is also in a kit says "Also in kit". If a part has a balloon and also some unshown pieces, its
remarks end with a sentence such as "Quantity includes 2 not shown." That number is for the whole
machine. A kit that holds another lists the inner kit's pieces as well as that kit, though they only
come once.

A printed list runs down both columns of one sheet before it goes on to the next. Only the first
sheet has the draft notice, and a draft downloads as catalog-page-draft.csv.

In both downloads, a ' goes before any cell that a spreadsheet would turn into a number or a date,
such as 0406, 3-4 or DEC-10. Excel shows that mark, and a program that reads the file has to drop
it.

### Engineering's list

The list is CSV, or cells from a spreadsheet, separated by commas, semicolons, tabs or bars. Its
first line has the headings, in any order, and their case and outer spaces are ignored. So are other
columns.

| Heading | Where it's absent, these serve | Needed |
|-|-|-|
| Part number | Part no, Part no., Part, Number | Yes |
| Quantity | Qty, Qty. | Yes |
| Description | Name | No |
| Sold only in kit | Kit | No |

| A kit cell, in any case | What it means |
|-|-|
| Empty, a hyphen (-), N/A, No, N, None, False | This line doesn't confine the part to a kit. |
| Yes, Y, X, True | It doesn't say which kit, so the line is bad. |
| Anything else, even "NA" or "--" | It's the kit's part number. If it can't be one, the line is bad. |

Quantities are whole numbers for the whole machine, and count the pieces in kits, so changing the
rows calls for another list. A part is sold only in a kit if any of its lines names one, even if
another says No. A line that names none counts for no kit. In the job, a piece or a kit counts for
the nearest kit around it. Counts in kits that differ make one disagreement, with a sentence for
each kit, in order of their numbers as text, so KT-430 comes before KT-90.

A list is refused whole, and changes nothing, in these cases:

- A line is bad. The refusal says which.
- Two columns have an equal right to one role.
- There's no kit column, but a heading contains "kit".
- A heading contains "sold", even beside "Kit", and no column is headed "Sold only in kit".
- A cell or a heading has both a line break and the list's separator, since a stray " mark would
  swallow every line up to the next ditto or inch mark. The refusal gives the line on which that row
  begins. **Some real notes are refused too,** such as "Toolbar," with "black" under it in a list
  that's separated by commas. Put such a note on one line.

### Saving, Undo and other tabs

The ⋯ menu saves the job as a file. **A browser that's killed can lose its last minute of saves.**
Undo goes back 200 changes, and starts afresh at a reload or when another tab changes the job.

Undo also brings back a job that you've replaced, but **after a reload it's gone.** So the question
offers to save it as a file, and stays open while you do. **Cancel** or Escape changes nothing, and
a file that isn't a job is refused with no question. A blank drawing keeps engineering's list, while
the sample brings its own.

A change is made to the newest job that any tab has saved. It's refused, with the reason, if another
tab has overtaken it:

- A form for a selected group is refused if that group has gone, or if it or anything in it has
  changed, even a piece's number. Work elsewhere doesn't block it.
- A new group is refused if the groups that it would go around aren't as they were when its form
  opened.
- A change to an unshown piece is refused if that has been removed or given another number.
- A new unshown piece is refused if its group has gone, has another name or kind, or has none of its
  old pieces.
- Either of a callout's buttons is refused if the part has left the job.
- The list's form keeps your text when it's refused for a newer list, so that you can copy it.

### Older jobs

A saved job opens even if its list is refused. Every screen then says why, and **Correct the list**
has the text. Until then, nothing is taken from the list or compared with it.

A job that was saved with a kit inside one of its own number opens too, as a draft in which those
two kits differ. It can be worked on, and ungrouping either kit corrects it. A job file isn't opened
if it marks a part as typed and doesn't have that part.

A job from before callouts could be typed opens with none typed. An earlier version of this page
shows a newer job's callouts but forgets which were typed, and one from before unshown pieces can't
open a job that has any.

## The code

    stet prove          # proves the claims
    stet test           # runs the tests, some of them in Chromium
    stet test --scripts # also prints the catalog to PDF, in tmp/printed, and reads it back

These paths are in site/src. Most claims are in the function that they're about.

| For | Look in |
|-|-|
| The saved job, and what makes one sound | `job`, `rules/figure`, `rules/assembly`, `rules/flaws` |
| Changes to it, and their refusals | `rules/figure/changes`, `rules/regroup`, `rules/callouts`, `rules/refusal` |
| Whether another tab has overtaken a change | `rules/figure/stale` |
| Quantities, kits and the catalog's lines | `rules/quantity`, `rules/sale`, `rules/catalog`, `rules/as_drawn` |
| Reading engineering's list | `rules/parts_list`, `rules/headings` |
| Disagreements and drafts | `rules/reconcile`, `rules/review` |
| Balloons | `drawing/overlay`, `rules/balloons` |
| Leaders' dots, halos and "×" labels | `drawing/dot`, `drawing/halo`, `drawing/tag` |
| The planter, built from extruded solids | `drawing/planter` |
| The job in hand and the selection | `state/` |
| The screens, and the labels in a list of groups | `app`, `views/`, `destinations` |
| Whether a refusal goes in its form or a toast | `views/problems` |

In the code, a `Figure` is the job without its list, and "drawn" means that something has a shape on
the drawing. Most tests are beside their module. The page's tests share `steps.tests` and
`figures.tests`, and those with two tabs are in `two_tabs/`. `first_catalog.tests` runs the example
above.

The tables, tree, zooming, panes, Undo, file buttons, icons and widgets are Stet's own parts. The
selection box is written here, since extra/zoomable only pans. The tree's own `movable` does the
dragging, so there's no list left for extra/sortable. A piece has one number, so the combobox is
used without MultiSelect. A job has few groups, so the form lists them in a plain select. The
question before a job is replaced has three buttons, so it's an AlertDialog and not
`dialog.confirm`.
