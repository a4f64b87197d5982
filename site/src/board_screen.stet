// The first screen, which lists the outings.
import ../../src/board
import ./layout { Shell }

view BoardScreen() at "/" in Shell {
  live listings = await Server.board.upcoming()

  <h1>"Outings"</h1>
  <ul class="list">
    for listing in @listings { <li><h2>{listing.description.title}</h2></li> }
  </ul>
}
