# Reviews

Both bugs below have since been fixed, and the owner has settled every question. README.md says what
holds today.

## 2027-01-08, at 1dbc4a4

One bug, which takes two tabs. None was found in typed callouts, quantities or printing.

Tried on the built page, in Chromium:

- Typed callouts, with odd text in the field, and through renumbering, moving, a new part number,
  Undo, a reload, a job file and both downloads.
- 88 prints of 42 to 140 lines, on A4 both ways up, Letter and A5. Each line printed once, in order.
- 40 nested kits, and 40 nested repeats of 999, whose total was exact. A list of 20,000 lines takes
  up to 4 s for a step.
- 17 odd parts lists, a job file that's cut short, full storage, double clicks, dragging a piece in
  the tree, and forms left open while another tab works.

### Bug: Repeat on a selected kit doubles its pieces instead, if another tab has added to the kit

**Input.** Open the first visit's job in two tabs.

1. In the first, select Meter wear kit and press **Repeat**. Leave the form open, at 2 times.
2. In the second, move the seal to Meter wear kit.
3. In the first, press **Save the group**.

**The right answer** is a refusal, as the **Change** form gives after the same steps. README.md says
that "a group's form is refused if another tab changed that group while it was open". Repeating the
kit would also do, since Repeat on a selected group "repeats only that". With step 2 done first, in
one tab, the download has 12 each of the kit, the seal and the brush, and "Includes refs 14, 16."

**What it did.** It saved with no message, and repeated the brush inside the kit. So there are still
6 kits, and each is said to hold two brushes:

    14,SD-434,Meter seal,6,No,Not sold alone. In kit 15 (KT-430).
    15,KT-430,Meter wear kit,6,Yes,"Includes refs 14, 16 (×2)."
    16,SD-436,Meter brush,12,No,Not sold alone. In kit 15 (KT-430).

The new counts are compared with engineering's as usual, and Undo takes the change back. These were
saved with no message too, each from the finished sample:

| The first tab's form | The second tab | Outcome |
|-|-|-|
| Repeat Opener blade kit 2 times | Adds 1 of HW-0200, not shown, to it | There are still 12 kits, and not 24. Each "Includes refs 25 (×2), 26 (×2), 27 (×2), 28 (×12), 41." |
| Repeat Meter wear kit 2 times | Moves the seal to Row unit | The seal has 12, though it has left the kit. It should have 6. |
| Make Shim stack the kit KT-520 | Moves the opener's axle bolt into the stack | The kit goes inside the stack: 36 kits of one shim, and not 12 kits of the whole stack. |

### For the owner to decide

1. **A finished catalog can promise a part that the kit doesn't hold.** Take the finished sample,
   with 6 knobs and no chain in engineering's list, so that all agrees. Move one closing wheel to
   Meter wear kit. The kit now "Includes refs 14, 16, 39.", the wheel is "Also in kit 15 (KT-430).",
   and it's still not a draft. Engineering's list can't say which kits also hold a part that's sold
   alone, so nothing is compared. Should the page ask you to confirm each such part?
2. **Only the first printed sheet says "Draft".** On A4 sideways, that sheet has the drawing and none
   of the list. Should every sheet have the notice?
3. **Correcting a number drops its typed callout without a word.** On a first visit, give a pivot
   bolt 120, and press **Change it to HW-1025**. It has 9, not typed. Changing a kit's number does
   the same. The ticket asks for this, but "replace ref 120" then finds nothing. Should the page warn
   you, or carry the callout over?
4. **README.md's question about a callout that's taken is still open.** On the finished sample, every
   ref from 1 to 40 is taken, so to match a low ref of last year's you first move another part away.

## 2027-01-08, at 6e08daf

One small new bug, in the picture. None was found in the catalog's lines. The bug above is still there.

Tried on the built page, in Chromium, with real pointer and key events:

- Which piece a click hits, all over the drawing, and what each leader ends on, with 345 added kits.
- Box selection, zooming, a phone's taps, shortcuts inside menus, forms and the tree, and printing in
  dark mode.
- About 2,500 random steps, of which 600 changed the job. The balloons and the catalog's refs,
  quantities and "Sold alone" matched a separate count of the saved job. Undo and Redo retraced it.
- 21 list files in odd encodings or damaged, 47 downloaded cells that look like dates, numbers or
  formulas, odd group names, the suggested number for every piece, and a table of several pages.
- Coming Back to the page after another tab's change, an unreadable save, and a killed browser.

### Bug: a kit's balloon can point at a piece that isn't in the kit

**Input.** Start from the finished sample.

1. Select the rivet, press **Repeat**, and save it at 2 times.
2. Select the rivet again, press **Kit**, and save it as KT-600.
3. Open **Catalog page**.

**The right answer** is a leader from the kit's balloon, 41, that ends on a visible part of its halo.
README.md says that "a leader ends on its piece or its kit's halo". The kit holds only rivets.

**What it did.** The leader's dot is on the threads of the opener's axle bolt, which hides the halo
there. So the bolt, HW-1220, has two balloons, 29 and 41, and a reader could order the rivet kit to
get it. The list is right: the kit "Includes ref 28 (×12)."

It's rare. Both cases seen had two levels of groups inside the kit. The other was the row cleaner's
arm, repeated twice over, whose kit's dot touches a tooth of the wheel. None of 201 kits made of one
to three neighbors in the finished sample's tree went wrong.

### For the owner to decide

1. **One click can replace a job for good.** **Start from a blank drawing** doesn't ask, and its
   message says "Undo brings back what you had." After a reload, or any change in another tab, it
   doesn't, and no copy is kept. README.md warns of this, but the page doesn't. Should it ask first,
   or keep the replaced job? Opening a file and going back to the sample don't ask either.
2. **A killed browser lost 17 of 20 changes,** which were made over about 40 s. README.md warns of
   this too. The page opened on the older job. Is that loss acceptable?
3. **Typing adds to what a field already holds.** Press **Repeat**, type 6 and press Enter, and the
   piece is used 26 times. In **Add as not shown**, typing 6 gives 16. On a pivot bolt, press `p`, type
   HW-1025 and press Enter, and it's numbered HW-1052HW-1025. The field shows this before you save.
   Should typing replace the old value?
4. **The list's form overwrites another tab's newer list.** Open **Edit or replace the list**, and
   load a new list in another tab. Correct one line in the first and press **Use this list**. The old
   list is back, with no message, though Undo restores the new one. Should it be refused, as a
   group's **Change** form is?
5. **A finished catalog can have a line with no description.** If engineering's list has none, an
   unshown part downloads as `41,SD-455,,6,Yes,Not shown.`, and it isn't a draft. With no balloon
   either, a reader can't tell what the part is. Should the form take a name?
6. **A kit within a kit reads as if its pieces came twice.** On the finished sample, make the seal,
   the brush and the seed plate a kit. It "Includes refs 14, 15, 16, 17.", where 15 is the kit that
   holds 14 and 16. Should it list only 15 and 17?
