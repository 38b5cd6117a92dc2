// The standing orders that can be signed today.
import ../game
import ../rules/diary { most_standing_orders }
import ../rules/shop { SignRefusal }
import ../rules/standing_order { StandingOrder }
import ../rules/stars { stars_lost_when_broken }
import ./job_card { StandingOrderCard }

pub view Proposals() {
  if not game.shop.diary.proposals.is_empty() {
    // With a tabindex, this catches the keyboard's focus when "Sign" leaves with its ticket.
    <section id="proposals" tabindex="-1" aria-label="Proposals">
      <div class="heading">
        <h2>"Proposals"</h2>
        <p class="muted">
          "A standing order pays its fee for each of three reprints. Signing is free, and final."
        </p>
      </div>
      <ul class="bare ticket-row" key={game.shop.day}>
        for order in game.shop.diary.proposals key order.first.job.id { <Proposal order={order}/> }
      </ul>
    </section>
  }
}

view Proposal(order: StandingOrder) {
  live refusal = game.shop.refusal_to_sign()

  <StandingOrderCard order={order}>
    <button
      class="small"
      aria-label="Sign with {order.client().label}"
      disabled={@refusal is not none}
      on.click={game.sign(order)}
    >
      "Sign"
    </button>
    <p class="penalty muted">
      "A missed or rejected reprint ends it, with no bonus, and costs {stars_lost_when_broken} extra stars."
    </p>
    if @refusal is some(refusal) { <p class="refusal bad">{explain(refusal)}</p> }
  </StandingOrderCard>
}

fn explain(refusal: SignRefusal) -> Text {
  match refusal {
    :diary_full => "You already hold {most_standing_orders} standing orders."
    :docket_full => "Your docket is full."
  }
}
