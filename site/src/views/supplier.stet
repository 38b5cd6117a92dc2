// Where profits are spent, on new inks and on the twin press.
import ../art/artwork { Artwork }
import ../art/picture { Picture }
import ../game
import ../rules/ink { Ink, paper, starting_inks }
import ../rules/job { Design, Pattern }
import ../rules/press { pass_price }
import ../rules/shop { twin_press_price }
import ./swatches { Can, Swatch }
import ./wording { dollars }

pub view Supplier() {
  <div class="heading">
    <h2>"The supplier"</h2>
    <p class="muted">
      "A can never runs out. The dabs show each ink printed over the others on your shelf."
    </p>
  </div>
  <ul class="bare wares">
    for ink in Ink.all.filter(ink => not starting_inks.has(ink)) {
      <InkForSale ink={ink} wanted_by={game.recipes.count((_, recipe) => recipe.has(ink))}/>
    }
    <TwinPress/>
  </ul>
}

view InkForSale(ink: Ink, wanted_by: Int) {
  live owned = game.shop.shelf.owned

  <li id={ink.name} class="slip ware">
    <div class="sample">
      <Picture scene={:disc(sample_of(ink))} pixels={360} aria-hidden="true"/>
      <Can ink={ink}/>
    </div>
    <div class="about">
      <h3>
        {ink.label}
        if wanted_by > 0 and not @owned.has(ink) {
          <span class="badge primary">"Wanted for {wanted_by.with_noun("job", "jobs")}"</span>
        }
      </h3>
      <div class="mixes">
        for under in @owned.filter(other => other != ink) {
          <Swatch
            class="mix"
            color={ink.over(under.color)}
            data-tip="{ink.label} over {under.label}"
          />
        }
      </div>
      <Purchase
        name={ink.label}
        price={ink.price}
        is_owned={@owned.has(ink)}
        on.buy={game.buy_ink(ink)}
      />
    </div>
  </li>
}

// A spiral in the ink and two of its overprints, which stands on the shelf as an advertisement.
fn sample_of(ink: Ink) -> Artwork {
  design = Design { pattern: Pattern.all[Int(ink) % Pattern.all.size], variation: Int(ink) }
  artwork.specimen(design, [ink.color, paper, ink.over(Ink.pink.color), ink.over(Ink.yellow.color)])
}

view TwinPress() {
  <li id="twin" class="slip ware twin">
    <svg class="sample" viewBox="0 0 120 120" aria-hidden="true">
      <path d="M14 112V52h92v60H92V98H28v14z" fill="#2b2c3d"/>
      <circle cx="39" cy="42" r="22" fill="#ff54a8" stroke="#2b2c3d" stroke-width="4"/>
      <circle cx="83" cy="42" r="22" fill="#1496e0" stroke="#2b2c3d" stroke-width="4"/>
      <path d="M39 42h0M83 42h0" stroke="#2b2c3d" stroke-width="10" stroke-linecap="round"/>
      <path d="M2 68h116" stroke="#ffe214" stroke-width="4"/>
      <path d="M39 84h0M52 84h0" stroke="white" stroke-width="7" stroke-linecap="round"/>
    </svg>
    <div class="about">
      <h3>"The twin press"</h3>
      <p>
        "It holds two inks at once, so two share each ${pass_price} pass. Both drums keep their ink overnight, which can save two washes a day."
      </p>
      <Purchase
        name="the twin press"
        price={twin_press_price}
        is_owned={game.shop.press.is_twin()}
        on.buy={game.buy_twin_press()}
      />
    </div>
  </li>
}

view Purchase(name: Str, price: Int, is_owned: Bool, on.buy) {
  live shortfall = price - game.shop.books.cash

  <div class="purchase">
    if is_owned {
      <b class="good">"✓ Yours"</b>
    } else {
      <button
        class="small"
        aria-label="Buy {name} for {dollars(price)}"
        disabled={@shortfall > 0}
        on.click={on.buy()}
      >
        "Buy for {dollars(price)}"
      </button>
      if @shortfall > 0 { <span class="muted">"{dollars(@shortfall)} short"</span> }
    }
  </div>
}
