// What lies on the press while the sheet is empty: the three newest inks, and what to do next.
import ../art/artwork
import ../art/picture { Picture }
import ../game
import ../rules/ink { paper }
import ../rules/job { Design }
import ../rules/rank { Rank }

pub view Notice() {
  live inks = game.shop.shelf.owned.last_items(3).list()

  <div class="notice">
    <div class="test-print" aria-hidden="true">
      for at, ink in @inks key ink {
        <div style.rotate="{360 * at / @inks.size}deg">
          <Picture
            scene={:disc(artwork.specimen(Design { pattern: :whirlpool, variation: 0 }, [
              ink.color,
              paper,
            ]))}
            pixels={640}
          />
        </div>
      }
    </div>
    <div id="notice" class="words">
      if game.shop.books.runs.is_empty() { <Welcome/> } else { <Goal/> }
    </div>
  </div>
}

view Welcome() {
  <h3>"Open for business"</h3>
  <p>"Your inks are transparent, so they make new colors where they overlap."</p>
  <ol>
    <li><b>"Accept"</b> " jobs that can share inks."</li>
    <li><b>"Put them on the sheet"</b> " together, since one alone barely pays."</li>
    <li><b>"Pick the inks"</b> " and their order, and run the press."</li>
  </ol>
}

view Goal() {
  if game.shop.won_on is some(day) {
    <h3>"You're in the museum"</h3>
    <p>"You won on day {day}. The shop stays open for as long as you like."</p>
  } else if game.shop.rank().next() is some(next) {
    <h3>"Day {game.shop.day}"</h3>
    <p>
      "Earn {(next.stars - game.shop.stars).with_noun("more star", "more stars")} to reach the rank of "
      <b>{next.label}</b> "."
    </p>
    <p class="muted">
      "At {Rank.master.stars} stars, the Museum of Seeing will order a mural. Print it to win."
    </p>
  } else {
    <h3>"The museum is waiting"</h3>
    <p>"Its mural takes a whole sheet and five inks. Print it to win."</p>
  }
}
