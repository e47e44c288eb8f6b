// The first screen.
import ./shell { Shell }

view HomeScreen() at "/" in Shell {
  <h1>"Your sessions"</h1>
  <p class="empty">"You aren't in a study yet."</p>
}
