// The two lists: every outing that's coming up, and the ones that this person has a part in.
import icons { Icon }
import ../../src/account
import ../../src/board
import ./layout { Shell }
import ./outing_cards { OutingCards }

view BoardScreen() at "/" in Shell {
  live listings = await Server.board.upcoming()
  live me = await Server.account.me()

  <header>
    <hgroup>
      <h1>"Upcoming outings"</h1>
      <p>"Say the most that you'd pay. The more who go, the less it costs."</p>
    </hgroup>
    if @me.may_post {
      <a class="button primary" href="/post"><Icon name={icons.plus}/>"Post an outing"</a>
    }
  </header>
  if not @listings.is_empty() {
    <OutingCards listings={@listings}/>
  } else if @me.may_post {
    <p class="empty">
      "Nothing is on the board. Post an outing, and photographers can offer on it."
    </p>
  } else {
    <p class="empty">"No outings are coming up. They'll appear here as guides post them."</p>
  }
}

view MyOutingsScreen() at "/mine" in Shell {
  live mine = await Server.board.mine()

  <title>"Your outings"</title>
  <h1>"Your outings"</h1>
  if @mine.active.is_empty() {
    <p class="empty">
      "You have nothing coming up."
      <a href="/">"See what's on the board"</a>
    </p>
  } else {
    <OutingCards listings={@mine.active}/>
  }
  if not @mine.over.is_empty() {
    <div class="stack past">
      <h2>"Past and canceled"</h2>
      <OutingCards listings={@mine.over}/>
    </div>
  }
}
