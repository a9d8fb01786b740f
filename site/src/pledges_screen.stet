// The list of pledges.
import ../../share/money { dollars }
import ../../src/pledges
import ./layout { Layout }

view PledgesScreen() at "/" in Layout {
  live listed = await Server.pledges.list()

  <header>
    <h1>"Pledges"</h1>
    <a href="/account">"Your account"</a>
    <button on.click={Server.sign_out("/")}>"Sign out"</button>
  </header>
  <ul class="list">
    for pledge in @listed {
      <li>"{pledge.terms.title}, up to {dollars(pledge.terms.cap)}"</li>
    }
  </ul>
}
