# Parts Drawing Callouts

A page for a parts catalog's author. Click the pieces in an exploded drawing of a made-up seed
planter to give them part numbers, and mark groups as kits or repeats. The page arranges numbered
balloons around the edge, multiplies out the quantities, lays out the catalog page, and lists where
it disagrees with engineering's parts list.

It has no server, and is written in Stet, whose pages are experimental. It's only been tried in
Chromium.

    stet run --watch    # serves it, and prints the address
    stet prove          # proves the claims
    stet test           # runs the tests, some of them in Chromium
    stet test --scripts # also prints the catalog to PDF, in tmp/printed, and reads it back

## Using it

A first visit finds a job half done, with mistakes to find. The ⋯ menu has a blank drawing too.

- **Drawing.** Click a piece and enter its number, or search engineering's list by name. Shift-click
  or drag a box to select several, then press **Every row**, **Repeat** or **Kit**. Groups nest, and
  **Move to** or the Groups tree rearranges them. Click a disagreement to see its pieces. Scroll to
  zoom, after which a drag pans and a Shift-drag selects. `?` lists the keys.
  In a number's field, Enter takes the highlighted match, so SD-41 becomes SD-412. **Assign** keeps
  what was typed. When the page puts the cursor in a one-line field, it selects the value, so typing
  replaces it. It never selects the parts list's text.
- **Parts list** puts both counts side by side, and downloads the disagreements. Paste or open your
  own list there, as CSV or spreadsheet cells.
- **Catalog page** prints, or downloads as CSV. A part keeps its callout while you work, so press
  **Renumber clockwise** at the end. While it's a draft, it downloads as catalog-page-draft.csv. A
  printed list runs down both columns of one sheet before it goes on to the next. Only the first
  printed sheet has the draft notice. A kit that holds another lists the inner kit's pieces as well as
  that kit, though they only come once.

**Repeat** on a single selected piece or a selected group repeats only that, inside every group that
holds it. To repeat a piece's kit, select the kit by its balloon or in the Groups tree. (A
Shift-click on a balloon, or a click with **Select several** on, selects its pieces instead.) Any
other new group goes around each group whose pieces are all selected.

A kit's leader ends on a part of its halo that no piece, other halo or balloon hides, with its dot
clear of every piece's outline. **Where there's no such place, it ends on one of the kit's own
pieces.** Halos stop growing at the fourth level, so that can happen when a kit holds four levels of
groups, or when its neighbors' halos cover it.

Where groups share a name, a list of groups adds each one's kind, where it is and what it holds,
and then "#2" if that's the same too.

A kit can't be put inside one of its own number, at any depth, whether by grouping, moving or
changing a group. Use **Move to** to add pieces to a kit that's there. A job that was saved with such
a kit still opens, as a draft in which two kits of one number differ. It can be worked on, and
ungrouping either kit corrects it.

In both downloads, a ' goes before any cell that a spreadsheet would turn into a number or a date,
such as 0406, 3-4 or DEC-10. Excel shows that mark, and a program that reads the file has to drop it.

The job is kept in the browser, and can be saved as a file. Undo goes back 200 changes, and starts
afresh at a reload or when another tab changes the job. A change is made to the newest job that any
tab has saved. It's refused, with the reason, if another tab has overtaken it:

- **Change**, **Repeat**, **Kit** or **Every row** on a selected group, if that group has gone, or it
  or anything in it has changed, even a piece's number. Work elsewhere doesn't block the form.
- Any new group, if the groups that it would go around aren't as they were when its form opened.
- A change to an unshown piece that has been removed or renumbered.
- A new unshown piece, if its group has gone, has another name or kind, or has none of its old pieces.
- The list's form, if the job's list isn't the one that it opened on. It keeps your text, so that you
  can copy it. Work on the drawing doesn't block it.

**A browser that's killed can lose its last minute of saves.**

Opening a job file, starting from a blank drawing and going back to the sample each ask first. Undo
brings the replaced job back, but **after a reload it's gone,** so the question offers to save it as a
file, and stays open while you do. **Cancel** or Escape changes nothing. A file that isn't a job is
refused with no question.

A saved job opens even if its list is refused. Every screen then says why, and **Correct the list**
has the text. Until it's corrected, nothing is taken from the list or compared with it, and the
catalog is a draft.

## Parts that aren't shown

**Add a part not shown**, on the Drawing screen, lists a part that nobody draws, such as a chain. It
takes a number, a count from 1 to 999 and a group or none, and shows the part's total before you
save. Each "nothing has this number" disagreement offers the same form. A job may have 100 of these
unshown pieces. A 101st, a bad count or number, or the number of one of the job's kits is refused.

- **Counting.** The count is for one copy of its group. Quantities, kits and disagreements are just
  what they'd be if it were drawn that many times there. The sum behind a quantity says "not shown"
  for it, and for a kit with nothing drawn. "48 of 48 pieces numbered" leaves it out.
- **Working with one.** Select it in the Groups tree or by its part's disagreement, to change its
  number or count, remove it, move it or group it. It always has a number, so **Remove the number**
  only clears the drawn pieces in a selection. In the tree, a Shift-click or **Select several** adds
  it to the selection. Selecting every piece, or a group's pieces, includes it.
- **Groups.** A group lasts while it holds anything, and has no halo, label or balloon while nothing
  in it is drawn. When several pieces are grouped or moved, all of a group's drawn pieces take it
  whole. One with none comes along only if all its pieces are selected, or it's inside one that's
  taken whole. A single piece or a selected group takes no unshown piece from beside it. Grouping,
  ungrouping and moving never lose an unshown piece, or change its number or its count.
- **Callouts.** It has no balloon, but its part has a callout and one line, as any other does.
  **Renumber clockwise** puts the parts with no balloon last, in order of their numbers as text,
  unless their callouts are typed.
- **The catalog.** A line's remarks end with "Not shown." exactly when no balloon has its callout.
  One that has a balloon, and some of whose quantity isn't shown, ends with "Quantity includes 2 not
  shown.", for the whole machine.
- **Descriptions.** An unshown part has no description unless engineering gives one, even in a
  finished catalog. A part that's also drawn falls back on its shape's name.

A number that only engineering's list uses as a kit can be an unshown piece's, as it can a drawn
one's. A job that has an unshown piece can't be opened by an earlier version of this page.

## Typing a callout

Select one numbered piece, shown or not, or a kit. Enter a whole number from 1 to 999 in **Callout**,
in digits alone, and press **Set callout**. Anything else is refused, and so is a callout that another
part has, typed or not, so give that part a free one first. To pin the callout that a part already
has, set it as it is.

- **It belongs to the part number,** so every piece or kit of that number gets it. The catalog's
  lines and a kit's refs stay in rising order, and may skip numbers. A new part takes the lowest
  callout that's free, which may be the old one.
- **It lasts** through renumbering, grouping, moving and a new parts list. It's forgotten when its
  part number leaves the job, as when its only piece is given another number or its kit is ungrouped.
- **Renumber clockwise** numbers the other parts from 1, and skips the typed callouts.
- **Let the page choose** takes the "Typed" mark off. The callout stays until you renumber.
- **Other tabs.** Either button is refused if another tab has meanwhile taken the part out of the job.

Typing a callout changes no part number or quantity, and neither makes nor clears a disagreement. A
job from an earlier version of this page opens with nothing typed. An earlier version that opens a
newer job shows its callouts, but forgets which were typed.

## Engineering's list

Cells are separated by commas, semicolons, tabs or bars. The first line has the headings, in any
order, and their case and outer spaces are ignored.

| Heading | Where it's absent, these serve | Needed |
|-|-|-|
| Part number | Part no, Part no., Part, Number | Yes |
| Quantity | Qty, Qty. | Yes |
| Description | Name | No |
| Sold only in kit | Kit | No |

No other headings are known, and other columns are ignored. The page never guesses. It refuses a
list in which two columns have an equal right to one role, and one that has no kit column but has a
heading that contains "kit". Unless a column is headed "Sold only in kit", it also refuses any
heading that contains "sold", even beside "Kit". A refused list changes nothing.

A stray " mark opens a quoted cell, which swallows every line up to the next ditto or inch mark. So
a list is refused if any cell or heading has both a line break and that list's separator. The
refusal gives the line on which that row begins. **Some real notes are refused too,** such as
"Toolbar," with "black" under it in a list that's separated by commas. Put such a note on one line.

| A kit cell, in any case | Means |
|-|-|
| Empty, a hyphen (-), N/A, No, N, None, False | This line doesn't confine the part to a kit. |
| Yes, Y, X, True | It doesn't say which kit, so the list is refused, with the line. |
| Anything else | The kit's part number. If it can't be one, the list is refused. |

No other words are known, so "NA" or "--" is taken for a kit's number.

A line's quantity counts for the kit that it names, for the whole machine, and a line that names
none counts for no kit. On the drawing, a piece or a kit counts for the nearest kit around it. Where
engineering sells a part only in kits, and both its total and its kits agree with the drawing, its
count in each kit is compared too. Any differences make one disagreement, with a sentence for each
kit. The kits' numbers are put in order as text, so KT-430 comes before KT-90.

## The rules

These are proved, for every way of numbering and grouping the pieces and for every parts list that's
accepted. Three limits apply throughout:

- The proofs cover what the page works out. That the screens, the printed sheets and the downloads
  show it is only tested. So is the wording of remarks and disagreements, except where the table
  quotes it.
- A "change" is one edit to the pieces, groups, rows or callouts. Undo, Redo, opening a file,
  starting over and another tab's save can replace all of those, typed callouts included. What they
  leave is only tested.
- No proof rules out a crash or a hang.

| Rule | What's proved | Where the proof stops | In site/src |
|-|-|-|-|
| Identical parts share one callout | Two balloons have the same callout exactly when they have the same part number. Each part, shown or not, has one catalog line, with that callout. A part that isn't in the job has none. The lines, and the refs that a kit includes, are in rising order. | | `drawing/overlay`, `rules/catalog`, `rules/figure` |
| Balloons never overlap | Each drawn piece with a number has one balloon, as does each kit with something drawn in it, and nothing else has any. No two touch, and all are on the sheet. | Their leaders and the "×" labels are only tested. | `rules/balloons`, `drawing/overlay` |
| Quantities multiply exactly | A line's quantity is what you'd count on the real machine, however large that is. So is the share of it that isn't shown. A kit includes each part that's in it, at any depth, with its callout and its count for one kit. | If two kits of one number differ, the catalog gives the contents of just one. | `rules/quantity`, `rules/catalog` |
| A kit's piece isn't orderable alone | A part is orderable exactly when a piece of it is outside every kit and engineering doesn't sell it only in a kit. Any other part's remark begins "Not sold alone.", and it points to at least one kit: the nearest around each of its pieces, and any that engineering names. | | `rules/sale`, `rules/catalog` |
| "Not shown." means no balloon | A line's remarks end with "Not shown." exactly when no balloon has its callout. | | `drawing/overlay`, `rules/catalog` |
| An unshown piece counts as drawn ones would | If you drew it as many times as its count, in the same group, no total or count in a kit would change. The same parts would be outside every kit, and the same would disagree with engineering, in the same ways. | | `rules/as_drawn` |
| A change loses no piece | Numbering changes just the chosen pieces' numbers, and never leaves an unshown piece without one. Adding, recounting or removing an unshown piece touches no other. Every other change keeps each piece, its number and its count. A part that's still there keeps its callout, unless you renumber or type another for it. A refused change leaves the work as it was. | **It isn't proved that a change makes the groups that you asked for,** or keeps the other kits and repeats, though quantities depend on them. That's only tested, as is which of these changes are refused. | `rules/regroup`, `rules/figure` |
| A typed callout lasts | Setting one gives the part that callout, marks it as typed, and leaves every other part's alone. It's refused exactly when another part has it, or the part isn't in the job. While the part is in the job, no other change alters the callout or its mark, not even renumbering. **Let the page choose** takes off just the mark. A part that leaves the job loses its mark. | Reading the field, and which callouts new and renumbered parts get, are only tested. | `rules/figure`, `rules/callouts` |
| Typing a callout changes nothing else | Every piece and group is as it was, and so are the rows. The job has the same parts, with the same totals, and each disagrees with engineering in the same ways. | | `rules/figure`, `rules/review` |
| No job is replaced without asking | A file, the sample or a blank drawing replaces the job only after the question has been asked and has returned a yes. | Which buttons give a yes, the wording, and that cancelling changes nothing else are only tested. Undo and Redo don't ask. | `app` |
| A newer list isn't overwritten | A list is refused exactly when the job's list differs from the one that its form began with, and the job's list then stays. Either way the pieces, groups, rows and callouts are untouched. | That the form passes the list that it opened on, and keeps your text, is only tested. | `job` |
| Groups can be told apart | In a list of groups, no two have the same label, and none is "No group". | What the labels say, and that every group is listed, are only tested. | `destinations` |
| No kit is put inside itself | No change puts a kit inside one of its own number, at any depth. That's checked on every change, and the check is proved right. | A saved job may already have such a kit. That its catalog is a draft, and that it can still be worked on, are only tested. | `rules/figure` |
| No disagreement is missed or made up | Four things are compared: a part's total, the kits that it's sold only in, its count in each of those, and the contents of kits that share a number. Each is reported once, exactly when it differs, with the true counts and kits. | **Nothing checks which kits also hold a part that both sides sell alone.** Kits aren't compared for a part that one side lacks, and the counts in them only once the total and the kits agree. | `rules/reconcile` |
| No column is guessed | Each column that's read has the best heading for its job, with no tie, and a column is taken as absent only if no heading fits. An accepted list with no kit column has no heading that contains "kit". Unless its kits come from "Sold only in kit", it has none that contains "sold". | That the known headings are those in the table above is only tested. | `rules/headings`, `rules/parts_list` |
| No line or kit is dropped, and no word is a kit | The list has just the parts that its rows name, and a part's quantity is the sum of its rows. Its kits are those that its rows name, other than its own number, and its count in each is the sum of those rows. No word for yes or no is taken for a kit. No cell or heading has both a line break and the separator. | Splitting the text into rows is only tested: finding the separator, allowing inch marks, and losing no line to a stray quote. So is accepting a sound list. | `rules/parts_list` |
| An unfinished catalog is a draft | It has a notice, and "draft" in its download's name, exactly when the list can't be used, something disagrees or a piece has no number. Any other catalog has every part that engineering lists one or more of, with engineering's total, and a line for every kit that it points to. A part that's sold only in kits has engineering's kits, and engineering's count in each. | A finished catalog can still show a part that's sold alone in a kit where it doesn't belong, since that isn't compared. | `rules/review` |

These are checked as the page runs, on every change and whenever a job is read: no "every row" group
is inside another, no kit shares a number with a piece, there are at most 40 groups, none is empty or
has another's id, and the job has each of the planter's pieces once. There are at most 100 unshown
pieces, and each has a number, a count from 1 to 999 and an id of its own. A job file that marks
a part as typed, and doesn't have that part, isn't opened.

These are only tested:

- That the screens and the downloads show what those rules work out, including the wording of
  remarks and disagreements, and the sum behind a quantity. The catalog and its download are read
  back for generated jobs, and for the fullest, which has 188 lines.
- That a generated job's whole catalog and disagreements match those with its unshown pieces drawn.
- The form for an unshown piece, with its total and its refusals, and that a group with nothing
  drawn has no halo or label.
- That long descriptions, numbers and quantities stay in their columns at the width of A4, and which
  downloaded cells are marked as text. That 140 lines are laid out for print, and that a three-digit
  callout is inside its balloon. No spreadsheet or printer has been tried.
- That the finished sample prints on one A4 sheet, and that 140 lines print once each and in order,
  down both columns of each sheet, under their headings. That's read from Chromium's PDF, for A4
  both ways up and for Letter. Other browsers may break the columns differently.
- That the painted balloons are apart and on the paper. Chromium measures them on both screens, for
  the two fullest sheets and an edited one, and on the drawing for the sample.
- That a leader's dot touches no piece that its balloon doesn't stand for, and that a kit's is on a
  visible part of its halo if there's room. That's judged from the painted shapes, for generated jobs,
  the fullest sheets and nested kits of every piece.
- That leaders don't cross, and that arranging them comes to an end.
- That a "×" label covers no balloon or dot, and covers a leader only if there's no room for it
  around its group's halo.
- That grouping and moving do what was asked, and are refused only when they have to be. Generated
  changes, which include repeating one piece or group and taking unshown pieces along, are compared
  with a model that has no tree.
- That a group's form makes the group that was meant, or is refused, whatever another tab does. Each
  kind of form is tried against generated changes.
- That typing replaces a field's value, for each control that puts the cursor in one.
- That renumbering goes clockwise, skips typed callouts and ends with the parts that have no balloon,
  and that a new part takes the lowest free callout. The model covers these too, but for which way is
  clockwise.
- The **Callout** field, with its mark and its refusals, and the guess at a mistyped number.
- The rest of reading the parts list: its descriptions, which headings and words are known, which
  lists are refused and why, and that the columns' order changes nothing.
- Saving, two tabs, opening a job whose list or kit is refused, Undo, and the pointer and keys.

## Where the brief was silent

- Parts are identical when they have the same number, whatever they look like. Case is ignored.
- If the drawing and engineering differ on whether a part is sold alone, the catalog says that it
  isn't, and the difference is listed. A part that's both loose and in a kit says "Also in kit".
- Engineering's quantities are whole numbers, for the whole machine, and count the pieces in kits.
  So changing the rows calls for another list. A part's lines add up, and it's sold only in a kit if
  any of them names one, even if another says No. A list with a bad line is refused whole.
- The catalog prints the drawing's quantities, and is marked as a draft until everything agrees and
  every piece has a number.
- A machine has 1 to 64 rows, and a group repeats 1 to 999 times. The planter is the only drawing.

## The code

In site/src, `rules/` has the plain functions and their claims, `drawing/` builds the planter from
extruded solids, `state/` has the job and the selection, and `views/` has the screens.

The tables, tree, zooming, panes, Undo, file buttons, icons and widgets are Stet's own parts. The
selection box is written here, since extra/zoomable only pans. The tree's own `movable` does the
dragging, so there's no list left for extra/sortable. A piece has one number, so the combobox is used
without MultiSelect. A job has at most 40 groups, so the form lists them in a plain select. The
question before a job is replaced has three buttons, so it's an AlertDialog and not `dialog.confirm`.
