// The rules, and the way to begin again.
import icons { Icon }
import widgets/dialog
import ../rules/diary { most_standing_orders }
import ../rules/ink { names }
import ../rules/jobs { docket_size }
import ../rules/museum { mural_inks }
import ../rules/poster { Verdict }
import ../rules/press { paper_price, pass_price, wash_price }
import ../rules/rank { Rank }
import ../rules/stars { stars_lost_when_broken, stars_lost_when_late }
import ../saving

pub view Help() {
  var is_open = false

  action ask_to_start_over() {
    skip if running

    is_sure = await dialog.confirm(
      "Start a new shop?",
      detail: "Your money, inks and posters will be gone for good.",
      accept: "Start over",
      is_destructive: true,
    )
    if is_sure {
      saving.start_over()
      @is_open = false
    }
  }

  <button
    class="ghost icon"
    aria-label="How to play"
    data-tip="How to play"
    on.click={@is_open = true}
  >
    <Icon name={icons.circle_question_mark}/>
  </button>
  if @is_open {
    <dialog.Dialog class="help" aria-label="The rules" on.close={@is_open = false}>
      <h2 tabindex="-1" autofocus>"How to play"</h2>
      <Rules/>
      <footer>
        <button class="ghost" on.click={ask_to_start_over()}>"Start a new shop"</button>
        <button class="primary" on.click={@is_open = false}>"Back to work"</button>
      </footer>
    </dialog.Dialog>
  }
}

view Rules() {
  <div class="rules">
    <section>
      <h3>"Colors"</h3>
      <p>
        "Each color is printed with the closest overprint of the run's inks. A pair of swatches shows what was asked for and what you'd print, and the number under it says how far apart they are. Black and white are 100 apart."
      </p>
    </section>
    <section>
      <h3>"Clients"</h3>
      <p>
        "If any color is further off than the ticket allows, the client pays nothing and you lose {-Verdict.rejected.stars} stars. Otherwise you get the fee and {Verdict.satisfied.stars} star. Keep every color within half the allowance for a 25% tip and {Verdict.delighted.stars} stars."
      </p>
    </section>
    <section>
      <h3>"Costs"</h3>
      <p>
        "The sheet costs ${paper_price}, however many posters share it. Each pass costs ${pass_price}, and a drum needs a wash at ${wash_price} whenever its ink changes. The bill is paid out of the till and that run's fees."
      </p>
    </section>
    <section>
      <h3>"Order"</h3>
      <p>
        "The ink on top shows a little more, so yellow over blue is a brighter green than blue over yellow. Each drum keeps its last ink. An ink that's on a drum when its pass begins stays there, and needs no wash. On the twin press, the pass's other inks take the drums that remain, A first."
      </p>
    </section>
    <section>
      <h3>"Days"</h3>
      <p>
        "A run takes a day. An accepted job can wait on your docket for better company, but you lose {stars_lost_when_late} star if you miss its day. Closing early costs no money."
      </p>
    </section>
    <section>
      <h3>"Standing orders"</h3>
      <p>
        "The day after a poster delights its client, they propose three reprints of it, unless it was a reprint or the mural, or they still have a standing order. Of several posters, they choose the dearest. A proposal lasts that day. Signing is free and final. You can hold {most_standing_orders} standing orders, and each takes one of the docket's {docket_size} places until it ends."
      </p>
    </section>
    <section>
      <h3>"Reprints"</h3>
      <p>
        "They join your docket two, four and six days after you sign, are due that day, and can't be handed back. Each pays the first fee for the colors that you really printed, within half the allowance, so the first run's inks in the same order always match. The diary marks in yellow the days that two reprints share."
      </p>
    </section>
    <section>
      <h3>"Bonus and penalty"</h3>
      <p>
        "The third reprint also pays a bonus of twice the fee, which earns no tip but can help to pay the bill. A reprint that's missed or rejected ends its standing order, with no bonus, and costs {stars_lost_when_broken} stars more than usual."
      </p>
    </section>
    <section>
      <h3>"Planning"</h3>
      <p>
        "Pick an ink, and every ticket shows how it would come out, so you can save a job for a day when it can share a sheet. The bill shows how your stars will change. An ink that's marked as unused lands on no poster, and is still charged."
      </p>
    </section>
    <section>
      <h3>"Selling"</h3>
      <p>
        "The supplier buys back any can that you bought, for half of its price, and will sell it again at the full price. A sale costs no stars and doesn't take the day. The ink leaves today's run. You can't sell Yellow, Pink, Blue or the twin press."
      </p>
    </section>
    <section>
      <h3>"Cans that are needed"</h3>
      <p>
        "A standing order needs every can that was in its first poster's run, so you can't sell those until it ends. A proposal needs them too, for its one day."
      </p>
    </section>
    <section>
      <h3>"Winning"</h3>
      <p>
        "Stars bring fussier clients who pay more. At {Rank.master.stars}, the museum orders a mural in {names(mural_inks)}. Other inks can match those, and its ticket calls for the cheapest. See how few days you need to print it."
      </p>
    </section>
  </div>
}
