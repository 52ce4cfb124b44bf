// The first screen, which lists the threads.
import ../../src/board
import ./layout { Layout }

view BoardScreen() at "/" in Layout {
  live threads = await Server.board.list()

  <header>
    <h1>"Threads"</h1>
    <button on.click={Server.sign_out("/")}>"Sign out"</button>
  </header>
  <ul class="list">
    for summary in @threads { <li>"{summary.title} ({summary.asker})"</li> }
  </ul>
}
