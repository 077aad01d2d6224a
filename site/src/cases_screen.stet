// The first screen, which lists a person's cases.
import ./layout { Shell }

view CasesScreen() at "/" in Shell {
  <title>"Cases"</title>
  <h1>"Cases"</h1>
  <p class="empty">"No cases yet."</p>
}
