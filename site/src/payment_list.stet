// A pledge's payments, which a manager can add to and remove.
import calls
import icons { Icon }
import locale
import time { Date }
import widgets/dialog
import ../../share/money { dollars }
import ../../src/payments { PaymentRow }
import ../../src/pledges { PledgeView }
import ./layout { Field, MoneyField }

pub view PaymentList(pledge: PledgeView, rows: [PaymentRow], today: Date, may_change: Bool) {
  var is_adding = false

  <section>
    <header>
      <h2>"Payments"</h2>
      if may_change {
        <button class="ghost" aria-label="Add a payment" on.click={@is_adding = true}>
          <Icon name={icons.plus}/>"Add"
        </button>
      }
    </header>
    if rows.is_empty() { <p class="muted">"Nothing has been paid yet."</p> }
    <ul class="list">
      for row in rows {
        <li>
          <div>{locale.date(row.day)}</div>
          <b class="number">{dollars(row.amount)}</b>
          if may_change {
            <button
              class="ghost icon small"
              aria-label="Remove the payment of {dollars(row.amount)}"
              on.click={
                if await dialog.confirm(
                  "Remove the payment of {dollars(row.amount)}?",
                  accept: "Remove",
                  is_destructive: true,
                ) {
                  await Server.payments.remove(pledge.id, row.id)
                }
              }
            >
              <Icon name={icons.x}/>
            </button>
          }
        </li>
      }
    </ul>
    if @is_adding {
      <PaymentDialog pledge={pledge} today={today} on.close={@is_adding = false}/>
    }
  </section>
}

view PaymentDialog(pledge: PledgeView, today: Date, on.close) {
  live paid = calls.deciding_on(pledge.paid)

  <dialog.Dialog aria-label="New payment" on.close={on.close()}>
    <form
      on.submit={
        await Server.payments.add(pledge.id, @paid.seen, form)
        await on.close()
      }
    >
      <hgroup>
        <h2>"Payment from {pledge.sponsor}"</h2>
        <p>"They owe {dollars(pledge.owed)} on this pledge."</p>
      </hgroup>
      <div class="pair">
        <MoneyField label="Amount" name="amount" required/>
        <Field label="Date paid" name="day" type="date" value={today} required/>
      </div>
      <footer>
        <button type="button" on.click={on.close()}>"Cancel"</button>
        <button class="primary">"Save payment"</button>
      </footer>
    </form>
  </dialog.Dialog>
}
