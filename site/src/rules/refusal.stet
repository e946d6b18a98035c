// Why a change to a figure was refused, and what the author is told.
import ./assembly { PartNumber }
import ./flaws { Flaw, max_groups, max_unshown }

pub type Refusal =
  | flawed(Flaw)
  | straddles(group: Text)
  | kit_in_itself(PartNumber)
  | callout_taken(callout: Int, holder: PartNumber)
  // Another tab has changed a piece, a part or a group that she chose, so she has to choose again.
  | stale_choice(name: Text)
  // Another tab has changed the very group that a form is about, so that form can only be closed.
  | stale_group_form

pub fn Refusal.message(self) -> Text {
  match self {
    :flawed(:rows_in_rows(outer, inner)) =>
      "“{inner}” would be inside “{outer}”, so the rows would be counted twice."
    :flawed(:kit_and_piece(number)) =>
      "{number} can't be the number of both a kit and a single piece."
    :flawed(:too_many_groups) => "A drawing can have at most {max_groups} groups."
    :flawed(:too_many_unshown) => "A job can have at most {max_unshown} pieces that aren't shown."
    :straddles(group) => "That takes only part of “{group}”. Select all of it, or stay inside it."
    :kit_in_itself(number) => "{number} can't go inside a kit of its own number. "
      + "“Move to” adds pieces to a kit that's there."
    :callout_taken(callout, holder) =>
      "{holder} already has callout {callout}. Give that part another one first."
    :stale_choice(name) => "Another tab has changed or removed “{name}”, so choose again."
    :stale_group_form => "Another tab has changed this group. Cancel, and select it again."
  }
}
