// Shows a run going through the press, and then what the clients made of it. The run has already
// been saved, so closing this early loses nothing.
import widgets/dialog
import ../art/artwork
import ../art/picture { Picture, Scene }
import ../game { Delivery }
import ../rules/ink
import ../rules/museum { wins_the_game }
import ../rules/poster { Poster }
import ../rules/rank { Rank }
import ../rules/run { Run }
import ./matches { Matches, Stamp }
import ./receipt { Receipt }
import ./remarks { remark }
import ./scrolling { scroll_back_to_top }
import ./wording { dollars }

const pass_time = 1100ms

pub view DeliveryDialog(delivery: Delivery) {
  var passes_done = if Window.matches_media("(prefers-reduced-motion: reduce)") {
    delivery.run.bill.passes
  } else {
    0
  }

  live run = delivery.run
  live is_printing = @passes_done < @run.bill.passes

  task feed_sheet {
    run while @is_printing

    while @passes_done < @run.bill.passes {
      await sleep(pass_time)
      @passes_done += 1
    }
  }

  task show_sheet { await scroll_back_to_top("delivery") }

  <dialog.AlertDialog
    id="delivery"
    class="delivery"
    aria-label="Off the press"
    on.close={game.dismiss_delivery()}
  >
    <h2 role="status">
      if @is_printing { {pass_title(@run, @passes_done)} } else { "Hot off the press" }
    </h2>
    <div class="spread">
      <div class="bed" class.centered={@is_printing}>
        <div class="sheet">
          <Picture
            id="printed"
            scene={after_passes(@run, @passes_done)}
            pixels={1400}
            role="img"
            aria-label="The printed sheet"
          />
          if @is_printing {
            <Pass key={@passes_done} run={@run} pass={@passes_done}/>
          }
        </div>
      </div>
      <div class="results" class.waiting={@is_printing}>
        <ul class="bare">
          for poster in @run.posters key poster.job.id { <Reaction poster={poster}/> }
        </ul>
        <Receipt run={@run}/>
        if @run.posters.any(wins_the_game) { <Plaque day={delivery.day}/> }
      </div>
    </div>
    <footer>
      if not @is_printing { <News delivery={delivery}/> }
      <button
        class="primary"
        autofocus
        on.click={
          if @is_printing { @passes_done = @run.bill.passes } else { game.dismiss_delivery() }
        }
      >
        if @is_printing { "Skip" } else { "Open for day {delivery.day + 1}" }
      </button>
    </footer>
  </dialog.AlertDialog>
}

fn pass_title(run: Run, pass: Int) -> Text {
  inks = run.layers.filter(layer => layer.pass == pass).map(layer => layer.ink)
  "Pass {pass + 1} of {run.bill.passes}: {ink.names(inks)}"
}

fn after_passes(run: Run, passes: Int) -> Scene {
  inks = run.layers.count(layer => layer.pass < passes)
  :sheet(run.posters.map(poster => artwork.as_printed(poster).after_inks(inks)))
}

// The drums roll across, and uncover the sheet as it is after this pass.
view Pass(run: Run, pass: Int) {
  <Picture class="wet" scene={after_passes(run, pass + 1)} pixels={1400} aria-hidden="true"/>
  <div class="drums">
    for layer in run.layers.filter(layer => layer.pass == pass) key layer.drum {
      <div style.background-color="{layer.ink.color.css()}"></div>
    }
  </div>
}

view Reaction(poster: Poster) {
  live tip = poster.payment() - poster.job.fee

  <li>
    <h3>
      {poster.job.client.label}
      <span class="paid">
        if @tip > 0 {
          "{dollars(poster.job.fee)} + {dollars(@tip)} tip"
        } else {
          {dollars(poster.payment())}
        }
      </span>
    </h3>
    <p class="muted">"“{remark(poster)}”"</p>
    if poster.bonus() > 0 {
      <p class="ending good">
        "The standing order is complete, with a {dollars(poster.bonus())} bonus."
      </p>
    } else if poster.breaks_its_order() {
      <p class="ending bad">"The standing order has ended, with no bonus."</p>
    }
    <div class="judgment"><Matches poster={poster}/><Stamp verdict={poster.verdict()}/></div>
  </li>
}

view News(delivery: Delivery) {
  live gained = delivery.stars_after - delivery.stars_before
  live rank = Rank.with_stars(delivery.stars_after)

  <p id="news">
    if @gained > 0 and @rank != Rank.with_stars(delivery.stars_before) {
      <b>"New rank: {@rank.label}"</b>
      if @rank == :master and game.shop.won_on is none {
        " The museum is asking for you. "
      } else {
        " Fussier clients will come, and pay more. "
      }
    }
    if @gained < 0 { "You lost " } else { "You earned " }
    "{@gained.abs().with_noun("star", "stars")}."
  </p>
}

view Plaque(day: Int) {
  <div id="plaque" class="plaque">
    <img src="/icon.svg" alt=""/>
    <strong>"You've won!"</strong>
    <p>
      "From a cellar to the Museum of Seeing in {day} days. Three visitors have already fallen over."
    </p>
  </div>
}
