// What's selected, and what can be done with it.
import icons { Icon }
import ../drawing/planter
import ../drawing/shapes { Shape }
import ../rules/assembly { Group, PartNumber }
import ../rules/figure { Change }
import ../rules/suggestions
import ../state/selection
import ../state/work
import ./callout_form { CalloutForm }
import ./group_dialog
import ./grouping { Breadcrumbs, GroupButtons }
import ./part_facts { PartFacts }
import ./part_field { PartField }
import ./problems { Alert, number_advice }
import ./unshown_row { UnshownRow }

// These are none unless every selected piece has the same one.
live shape: Shape? = shared(selection.pieces.map(selection.shape_of))
live number: PartNumber? = shared(selection.pieces.map(piece => piece.number))

fn shared<T: Equal + Copy>(values: List<T?>) -> T? {
  first = try values.first()
  if values.all(value => value == first) { first } else { none }
}

pub view Inspector() {
  <section class="inspector stack" aria-label="Selection" tabindex="-1">
    if selection.ids.is_empty() {
      <Welcome/>
    } else {
      if selection.group is some(group) { <WholeGroup group={group}/> } else { <Pieces/> }
      <GroupButtons/>
      if selection.group is none { <UnshownRows/> }
    }
  </section>
}

view Welcome() {
  <h2>"Click a piece to number it"</h2>
  <p class="muted">
    "Shift-click or drag a box to select several. Then make them a kit, or mark them as repeated."
  </p>
  <ul class="legend">
    <li><span class="swatch blank"></span>"A piece with no part number yet"</li>
    <li><span class="swatch flagged"></span>"A balloon whose part is in disagreement"</li>
    <li><span class="swatch every-row"></span>"Repeated for every row"</li>
    <li><span class="swatch repeat"></span>"Drawn once, but used several times"</li>
    <li><span class="swatch kit"></span>"Sold together as a kit"</li>
  </ul>
}

view Heading(title: Str, children: view()) {
  <header>
    <h2>{title}</h2>
    children()
    <button class="ghost icon small" aria-label="Clear the selection" on.click={selection.clear()}>
      <Icon name={icons.x}/>
    </button>
  </header>
  <Breadcrumbs/>
}

view Pieces() {
  live count = selection.ids.size
  live alike = @shape.map(planter.shaped_like) else []
  live title = match @shape {
    some(it) => if @count == 1 { "{it.title}" } else { "{it.title}, {@count} pieces" }
    none => if @count == 1 { "Part not shown" } else { "{@count} pieces" }
  }

  <Heading title={@title}>
    if @alike.size > @count {
      <button class="small" on.click={selection.select_pieces(@alike)}>
        "Select all {@alike.size} alike"
      </button>
    }
  </Heading>

  // What was half typed for one selection mustn't be given to the next.
  <NumberForm key={(selection.ids, @number)}/>
  if @number is some(part) {
    <PartFacts part={part}/>
    if @count == 1 { <CalloutForm part={part}/> }
  }
}

view UnshownRows() {
  for piece in selection.pieces.filter(it => not it.is_drawn()) key piece.id {
    <UnshownRow key={piece} piece={piece}/>
  }
}

view WholeGroup(group: Group) {
  live pieces = selection.ids.size.with_noun("piece", "pieces")

  <Heading title={group.name}>
    <button class="small" on.click={group_dialog.open_existing(group)}>"Change"</button>
    <button class="small" on.click={ungroup(group)}>"Ungroup"</button>
  </Heading>
  match group.kind {
    :every_row => <p>"{@pieces}, repeated for every row."</p>
    :repeated(times) => <p>"{@pieces}, used {times.with_noun("time", "times")}."</p>
    :kit(part) => {
      <p>"{@pieces}, sold together as {part}."</p>
      <PartFacts part={part}/>
      <CalloutForm part={part}/>
    }
  }
}

fn ungroup(group: Group) {
  selection.select_pieces(group.piece_ids())
  problems.attempt(:ungroup(group.id))
}

view NumberForm() {
  var typed: Text = @number.map(it => "{it}") else ""
  var problem = ""

  // A piece that isn't shown always keeps a number.
  live can_erase = selection.pieces.any(piece => piece.is_drawn() and piece.number is not none)

  fn assign(chosen: PartNumber?) {
    change = Change.set_number(selection.ids, chosen)
    if problems.submit(:number_form, change) is some(reason) { @problem = reason }
  }

  <form
    on.input={@problem = ""}
    on.submit={
      if assembly.part_number(@typed) is some(part) {
        assign(part)
      } else {
        @problem = number_advice
      }
    }
  >
    <label for="part-number">"Part number"</label>
    <div class="entry">
      <PartField
        id="part-number"
        text={edit @typed}
        name={@shape?.title else ""}
        on.pick={assign(value)}
      />
      <button class="primary">"Assign"</button>
      if @can_erase {
        <button
          type="button"
          class="ghost icon"
          aria-label="Remove the number"
          data-tip="Remove the number"
          on.click={assign(none)}
        >
          <Icon name={icons.eraser}/>
        </button>
      }
    </div>
    <Alert problem={@problem}/>
    if not @can_erase
        and @shape is some(it)
        and suggestions.best_guess(work.list, it.title) is some(guess) {
      <button type="button" class="guess" on.click={assign(guess)}>
        <Icon name={icons.lightbulb}/>"Use {guess}, {work.description(guess)}"
      </button>
    }
  </form>
}
