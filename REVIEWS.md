# Reviews

## 2027-01-08, at 1dbc4a4

One bug, which takes two tabs. None was found in typed callouts, quantities or printing.

Tried on the built page, in Chromium:

- Typed callouts, with odd text in the field, and through renumbering, moving, a new part number,
  Undo, a reload, a job file and both downloads.
- 88 prints of 42 to 140 lines, on A4 both ways up, Letter and A5. Each line printed once, in order.
- 40 nested kits, and 40 nested repeats of 999, whose total was exact. A list of 20,000 lines takes
  up to 4 s for a step.
- 17 odd parts lists, a job file that's cut short, full storage, double clicks, dragging a piece in
  the tree, and forms left open while another tab works.

### Bug: Repeat on a selected kit doubles its pieces instead, if another tab has added to the kit

**Input.** Open the first visit's job in two tabs.

1. In the first, select Meter wear kit and press **Repeat**. Leave the form open, at 2 times.
2. In the second, move the seal to Meter wear kit.
3. In the first, press **Save the group**.

**The right answer** is a refusal, as the **Change** form gives after the same steps. README.md says
that "a group's form is refused if another tab changed that group while it was open". Repeating the
kit would also do, since Repeat on a selected group "repeats only that". With step 2 done first, in
one tab, the download has 12 each of the kit, the seal and the brush, and "Includes refs 14, 16."

**What it did.** It saved with no message, and repeated the brush inside the kit. So there are still
6 kits, and each is said to hold two brushes:

    14,SD-434,Meter seal,6,No,Not sold alone. In kit 15 (KT-430).
    15,KT-430,Meter wear kit,6,Yes,"Includes refs 14, 16 (×2)."
    16,SD-436,Meter brush,12,No,Not sold alone. In kit 15 (KT-430).

The new counts are compared with engineering's as usual, and Undo takes the change back. These were
saved with no message too, each from the finished sample:

| The first tab's form | The second tab | Outcome |
|-|-|-|
| Repeat Opener blade kit 2 times | Adds 1 of HW-0200, not shown, to it | There are still 12 kits, and not 24. Each "Includes refs 25 (×2), 26 (×2), 27 (×2), 28 (×12), 41." |
| Repeat Meter wear kit 2 times | Moves the seal to Row unit | The seal has 12, though it has left the kit. It should have 6. |
| Make Shim stack the kit KT-520 | Moves the opener's axle bolt into the stack | The kit goes inside the stack: 36 kits of one shim, and not 12 kits of the whole stack. |

### For the owner to decide

1. **A finished catalog can promise a part that the kit doesn't hold.** Take the finished sample,
   with 6 knobs and no chain in engineering's list, so that all agrees. Move one closing wheel to
   Meter wear kit. The kit now "Includes refs 14, 16, 39.", the wheel is "Also in kit 15 (KT-430).",
   and it's still not a draft. Engineering's list can't say which kits also hold a part that's sold
   alone, so nothing is compared. Should the page ask you to confirm each such part?
2. **Only the first printed sheet says "Draft".** On A4 sideways, that sheet has the drawing and none
   of the list. Should every sheet have the notice?
3. **Correcting a number drops its typed callout without a word.** On a first visit, give a pivot
   bolt 120, and press **Change it to HW-1025**. It has 9, not typed. Changing a kit's number does
   the same. The ticket asks for this, but "replace ref 120" then finds nothing. Should the page warn
   you, or carry the callout over?
4. **README.md's question about a callout that's taken is still open.** On the finished sample, every
   ref from 1 to 40 is taken, so to match a low ref of last year's you first move another part away.
