// The first screen, which lists the threads.
import ../../src/board
import ./layout { Shell }

view BoardScreen() at "/" in Shell {
  live threads = await Server.board.list()

  <main class="flow">
    <header><h1>"Threads"</h1><a class="button primary" href="/new">"Post a bird"</a></header>
    <ul class="list">
      for summary in @threads { <li>"{summary.title} ({summary.asker})"</li> }
    </ul>
  </main>
}
