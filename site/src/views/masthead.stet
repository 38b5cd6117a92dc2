// The bar along the top, with the day, the till and the shop's standing.
import ../game
import ./help { Help }
import ./wording { dollars }

pub view Masthead(children: view()) {
  <header>
    <h1><img src="/icon.svg" alt=""/>"Three Inks " <span>"and a Press"</span></h1>
    <nav>children()</nav>
    <dl>
      <div><dt>"Day"</dt><dd id="day">"{game.shop.day}"</dd></div>
      <div><dt>"Till"</dt><dd id="cash">{dollars(game.shop.books.cash)}</dd></div>
      <Standing/>
    </dl>
    <Help/>
  </header>
}

view Standing() {
  live rank = game.shop.rank()

  <div class="standing">
    <dt id="rank">{@rank.label}</dt>
    <dd>
      <span id="stars">"★ {game.shop.stars}"</span>
      if @rank.next() is some(next) {
        <progress
          aria-label="Progress toward {next.label}"
          max={next.stars - @rank.stars}
          value={game.shop.stars - @rank.stars}
        ></progress>
        <small>"{next.stars}"</small>
      }
    </dd>
  </div>
}
