// The first screen, which lists the threads.
import ../../src/board
import ./layout { Shell }

view BoardScreen() at "/" in Shell {
  live threads = await Server.board.list()

  <main class="flow">
    <h1>"Threads"</h1>
    <ul class="list">
      for summary in @threads { <li>"{summary.title} ({summary.asker})"</li> }
    </ul>
  </main>
}
