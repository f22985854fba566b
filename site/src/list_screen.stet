// The first screen.
import ./layout { Shell }

view ListScreen() at "/" in Shell {
  <h1>"Welcome"</h1>
  <a href="/stores">"Report a price"</a>
}
