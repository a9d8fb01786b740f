// The list of pledges.
import ../../share/money { dollars }
import ../../src/pledges
import ./layout { Shell }

view PledgesScreen() at "/" in Shell {
  live listed = await Server.pledges.list()

  <header>
    <h1>"Pledges"</h1>
  </header>
  <ul class="list">
    for pledge in @listed {
      <li>"{pledge.terms.title}, up to {dollars(pledge.terms.cap)}"</li>
    }
  </ul>
}
