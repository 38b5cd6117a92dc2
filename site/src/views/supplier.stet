// Where profits are spent, on new inks and on the twin press, and where cans are sold back.
import widgets/dialog
import ../art/artwork { Disc }
import ../art/picture { Picture }
import ../game
import ../hint_cache
import ../rules/ink { Ink, paper, starting_inks }
import ../rules/job { Design, Pattern }
import ../rules/move { SaleQuestion }
import ../rules/press { pass_price }
import ../rules/shop { SaleRefusal, twin_press_price }
import ./swatches { Can, Swatch }
import ./wording { dollars }

pub view Supplier() {
  <div class="heading">
    <h2>"The supplier"</h2>
    <p class="muted">
      "A can never runs out. The dabs show each ink printed over the others on your shelf."
    </p>
  </div>
  <ul class="bare wares">
    for ink in Ink.all.filter(ink => not starting_inks.has(ink)) {
      <InkForSale ink={ink} wanted_by={hint_cache.hints.count((_, hint) => hint.has(ink))}/>
    }
    <TwinPress/>
  </ul>
}

view InkForSale(ink: Ink, wanted_by: Int) {
  live owned = game.shop.shelf.owned

  // With a tabindex, this catches the keyboard's focus when "Buy" and "Sell" replace each other.
  <li id={ink.name} tabindex="-1" class="slip ware">
    <div class="sample">
      <Picture scene={:disc(sample_of(ink))} pixels={360} aria-hidden="true"/>
      <Can ink={ink}/>
    </div>
    <div class="about">
      <h3>
        {ink.label}
        if wanted_by > 0 and not @owned.has(ink) {
          <span class="badge primary">"Wanted for {wanted_by.with_noun("job", "jobs")}"</span>
        }
      </h3>
      <div class="mixes">
        for under in @owned.filter(other => other != ink) {
          <Swatch
            class="mix"
            color={ink.over(under.color)}
            data-tip="{ink.label} over {under.label}"
          />
        }
      </div>
      <Purchase
        name={ink.label}
        price={ink.price}
        is_owned={@owned.has(ink)}
        on.buy={game.buy_ink(ink)}
      >
        <Sale ink={ink}/>
      </Purchase>
    </div>
  </li>
}

view Sale(ink: Ink) {
  live amount = dollars(ink.resale_price())
  live refusal = game.shop.refusal_to_sell(ink)

  <button
    class="small ghost"
    aria-label="Sell {ink.label} for {@amount}"
    disabled={@refusal is not none}
    on.click={ask_to_sell(ink)}
  >
    "Sell for {@amount}"
  </button>
  if @refusal is some(refusal) and explain(refusal) is some(reason) {
    <p class="needed muted">{reason}</p>
  }
}

// A can that wasn't bought has no button to sell it, so there's nothing to explain.
fn explain(refusal: SaleRefusal) -> Text? {
  match refusal {
    :not_bought => none
    :needed_by_order(order) =>
      "{order.client().label} has a standing order that needs it through day {order.last_day()}."
    :needed_by_proposal(order) => "{order.client().label} has a proposal that needs it today."
  }
}

action ask_to_sell(ink: Ink) {
  skip if running

  question = SaleQuestion(game.shop, ink)
  if await dialog.confirm(
    "Sell {ink.label} for {dollars(ink.resale_price())}?",
    detail: "The can will leave your shelf. Buying it again costs {dollars(ink.price)}.",
    accept: "Sell the can",
    decline: "Go back",
  ) {
    game.sell_ink(question)
  }
}

// A spiral in the ink and two of its overprints, which stands on the shelf as an advertisement.
fn sample_of(ink: Ink) -> Disc {
  design = Design { pattern: Pattern.all[Int(ink) % Pattern.all.size], variation: Int(ink) }
  artwork.specimen(design, [ink.color, paper, ink.over(Ink.pink.color), ink.over(Ink.yellow.color)])
}

view TwinPress() {
  <li id="twin" class="slip ware twin">
    <svg class="sample" viewBox="0 0 120 120" aria-hidden="true">
      <path d="M14 112V52h92v60H92V98H28v14z" fill="#2b2c3d"/>
      <circle cx="39" cy="42" r="22" fill="#ff54a8" stroke="#2b2c3d" stroke-width="4"/>
      <circle cx="83" cy="42" r="22" fill="#1496e0" stroke="#2b2c3d" stroke-width="4"/>
      <path d="M39 42h0M83 42h0" stroke="#2b2c3d" stroke-width="10" stroke-linecap="round"/>
      <path d="M2 68h116" stroke="#ffe214" stroke-width="4"/>
      <path d="M39 84h0M52 84h0" stroke="white" stroke-width="7" stroke-linecap="round"/>
    </svg>
    <div class="about">
      <h3>"The twin press"</h3>
      <p>
        "It holds two inks at once, so two share each ${pass_price} pass. Both drums keep their ink overnight, which can save two washes a day."
      </p>
      <Purchase
        name="the twin press"
        price={twin_press_price}
        is_owned={game.shop.press.is_twin()}
        on.buy={game.buy_twin_press()}
      />
    </div>
  </li>
}

// The children are shown once it's owned.
view Purchase(name: Str, price: Int, is_owned: Bool, on.buy, children: view() = view() {}) {
  live shortfall = price - game.shop.books.cash

  <div class="purchase">
    if is_owned {
      <b class="good">"✓ Yours"</b>
      children()
    } else {
      <button
        class="small"
        aria-label="Buy {name} for {dollars(price)}"
        disabled={@shortfall > 0}
        on.click={on.buy()}
      >
        "Buy for {dollars(price)}"
      </button>
      if @shortfall > 0 { <span class="muted">"{dollars(@shortfall)} short"</span> }
    }
  </div>
}
