// The cans on the shelf, and the order in which the chosen ones are printed.
import icons { Icon }
import extra/sortable { Sortable }
import ../game
import ../rules/ink { Ink }
import ../rules/press { Layer }
import ../rules/shelf { most_inks }
import ./swatches { Can, InkName }

pub view InkRack() {
  live shelf = game.shop.shelf

  <section aria-label="Inks">
    <div class="heading">
      <h2>"Inks"</h2>
      <p class="muted">"{@shelf.chosen.size} in this run, of {most_inks} at most"</p>
    </div>
    <div class="cans">
      for ink in Ink.all.filter(ink => @shelf.owned.has(ink)) {
        <button
          class="plain"
          aria-pressed={@shelf.chosen.has(ink)}
          disabled={not @shelf.can_toggle(ink)}
          on.click={game.toggle_ink(ink)}
        >
          <Can ink={ink}/>
          {ink.label}
        </button>
      }
    </div>
  </section>
}

pub view Passes() {
  <section aria-label="Passes">
    <div class="heading">
      <h2>"Passes"</h2>
      <p id="drums" class="muted">{drums_now(game.shop.press.drums)}</p>
    </div>
    if game.preview.layers.is_empty() {
      <p class="placeholder">"Pick inks in the order that you want them printed."</p>
    } else {
      <Sortable
        items={game.preview.layers}
        id={layer => layer.ink.name.text()}
        name={layer => layer.ink.label}
        label="Order of the inks"
        class="order"
        on.move={game.reorder_ink(Ink.from_name(value.id) else return, value.to.index)}
      >
        view row(layer) { <LayerRow layer={layer}/> }
      </Sortable>
    }
  </section>
}

fn drums_now(drums: [Ink?]) -> Text {
  held = drums.map(ink => ink?.label else "nothing")
  match held {
    [first, second] => "Drum A holds {first}, B {second}"
    else => "The drum holds {held[0]}"
  }
}

view LayerRow(layer: Layer) {
  <div class="layer">
    <b class="turn">
      "{layer.pass + 1}" if game.shop.press.is_twin() { {["A", "B"][layer.drum]} }
    </b>
    <InkName ink={layer.ink}/>
    if game.preview.wastes(layer.ink) {
      <span
        class="unused bad"
        data-tip="No poster on the sheet uses this ink, but it's still charged"
      >
        "unused"
      </span>
    }
    <span class="wash" class.good={not layer.needs_wash}>
      if layer.needs_wash { "wash first" } else { "no wash" }
    </span>
    <button
      class="icon small ghost"
      aria-label="Print {layer.ink.label} earlier"
      disabled={game.preview.inks.first() == layer.ink}
      on.click={game.print_earlier(layer.ink)}
    >
      <Icon name={icons.arrow_up}/>
    </button>
  </div>
}
