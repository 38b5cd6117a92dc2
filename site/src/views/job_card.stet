// The ticket for a job or a standing order.
import ../art/artwork
import ../art/picture { Picture }
import ../game
import ../hint_cache
import ../rules/color { in_points }
import ../rules/ink { Ink }
import ../rules/job { Format, Job, last_reprint }
import ../rules/poster { Poster }
import ../rules/standing_order { StandingOrder }
import ./matches { Matches, Stamp }
import ./swatches { InkName, Palette }
import ./wording { deadline, dollars }

pub view JobCard(job: Job, is_on_docket: Bool = false, children: view(), ...li) {
  <Ticket job={job} ...>
    view timing() {
      <span class.urgent={job.due_on == game.shop.day}>{deadline(job.due_on, game.shop.day)}</span>
    }
    view notes() {
      if job.reprint is some(number) {
        <p class="reprint"><b>"Reprint {number} of {last_reprint}"</b></p>
      }
      if is_on_docket and job.offered_on == game.shop.day { <HandBack job={job}/> }
    }
    children()
  </Ticket>
}

pub view StandingOrderCard(order: StandingOrder, children: view()) {
  live terms = order.terms()

  <Ticket job={@terms}>
    view timing() { <b class="bonus">"{dollars(@terms.bonus())} bonus"</b> }
    view notes() { <Days order={order}/> }
    children()
  </Ticket>
}

// Every job shows how it would come out with the chosen inks, so it's plain which can share a run.
view Ticket(job: Job, timing: view(), notes: view(), children: view(), ...li) {
  live poster = Poster(job, game.preview.inks)

  <li class="slip job" ...>
    <div class="thumbnail">
      <Picture
        scene={:disc(artwork.as_ordered(job).disc())}
        pixels={240}
        role="img"
        aria-label="The {job.design.pattern.name} pattern that {job.client.label} wants"
      />
    </div>
    <div class="details">
      <h3><span>{job.client.label}</span><span class="fee">{dollars(job.fee)}</span></h3>
      <p class="terms">
        <Footprint format={job.format}/>
        "{job.format.label}, "
        timing()
      </p>
      <p class="tolerance">"Each color within " <b>{in_points(job.tolerance)}</b></p>
      if hint_cache.hints.get(job.id) is some(hint) {
        <Hint hint={hint}/>
      } else {
        <p class="hint bad">"No run of your inks will do"</p>
      }
      notes()
    </div>
    if not @poster.inks.is_empty() {
      <Stamp
        class="forecast"
        data-tip="What the client would say of the inks that you've picked"
        verdict={@poster.verdict()}
      />
    }
    <footer>
      if @poster.inks.is_empty() {
        <Palette colors={job.colors}/>
      } else {
        <Matches poster={@poster}/>
      }
      children()
    </footer>
  </li>
}

view HandBack(job: Job) {
  <button class="link" aria-label="Hand back {job.client.label}" on.click={game.hand_back(job.id)}>
    "Hand back"
  </button>
}

view Days(order: StandingOrder) {
  live days = order.days().filter(day => day >= game.shop.day)
  live shared = @days.filter(day => game.shop.diary.is_shared(order, day))

  <p class="days">
    if @days.size == 1 { "Day " } else { "Days " }
    for day in @days {
      if @shared.has(day) {
        <b
          class="day shared"
          role="img"
          aria-label="{day}, shared"
          data-tip="Two reprints on day {day}"
        >
          "{day}"
        </b>
      } else {
        <b class="day">"{day}"</b>
      }
    }
    if not @shared.is_empty() { <span class="legend">"shared"</span> }
  </p>
}

// A tiny sheet, with the job's share of it filled in.
view Footprint(format: Format) {
  <svg viewBox="0 0 22 14" width="20" aria-hidden="true">
    <rect x="0.5" y="0.5" width="21" height="13" fill="none" stroke="currentColor"/>
    <rect x="1" y="1" width={5 * format.columns} height={6 * format.rows} fill="currentColor"/>
  </svg>
}

view Hint(hint: [Ink]) {
  live missing = hint.filter(ink => not game.shop.shelf.owned.has(ink))

  <p class="hint" class.bad={not @missing.is_empty()}>
    if @missing.is_empty() {
      "Try "
      for at, ink in hint key ink {
        if at > 0 { "›" }
        <InkName ink={ink}/>
      }
    } else {
      "Calls for a can of "
      for ink in @missing { <InkName ink={ink}/> }
    }
  </p>
}
