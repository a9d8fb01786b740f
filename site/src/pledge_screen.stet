// One pledge, as its sponsor and the staff both see it.
import icons { Icon }
import locale
import extra/data_table { Query }
import ../../share/money { dollars }
import ../../src/account
import ../../src/appeal
import ../../src/payments
import ../../src/pledges
import ../../src/statements
import ./download { save_csv }
import ./layout { Shell }
import ./payment_list { PaymentList }
import ./pledge_parts { Balance, Meter, StatusBadge, date_range, summary }

view PledgeScreen(
  id: Text,
  edit page: Int = 1,
  edit page_size: Int = 25,
) at "/pledges/{id}" in Shell {
  live pledge = await Server.pledges.one(id)
  live me = await Server.account.me()
  live paid = await Server.payments.list(id)
  live today = await Server.appeal.today()
  live found = await Server.statements.lines(id, Query { page: @page, page_size: @page_size })
  live promised = @pledge.terms
  live columns = [
    data_table.column("day", "Gift received", sortable: false),
    data_table.column("amount", "Matched", sortable: false, numeric: true),
    data_table.column("total", "Running total", sortable: false, numeric: true),
  ]
  live table = data_table.table(
    @found.rows,
    line => "{line.position}",
    @columns,
    Query { page: @page, page_size: @page_size },
    server_total: @found.total,
    on.query: (@page, @page_size) = (value.page, value.page_size),
  )

  <title>{@promised.title}</title>
  <header>
    <hgroup>
      <h1>{@promised.title}</h1>
      <p>
        "{@pledge.sponsor} · {date_range(@promised.starts, @promised.ends)} · {summary(@promised)}"
      </p>
    </hgroup>
    <StatusBadge pledge={@pledge} today={@today}/>
    if @me.is_manager {
      <a class="button" href="/pledges/{id}/edit"><Icon name={icons.pencil}/>"Edit"</a>
    }
  </header>
  <Balance listed={[@pledge]}/>
  <Meter part={@pledge.matched} whole={@promised.cap}/>
  <div class="columns">
    <section class="wide statement">
      <header>
        <h2>"Matched gifts"</h2>
        <button
          class="ghost"
          on.click={save_csv("statement.csv", await Server.statements.as_csv(id))}
        >
          <Icon name={icons.download}/>"Download"
        </button>
      </header>
      <data_table.Table
        table={@table}
        label="Matched gifts"
        cards={false}
        empty="No gifts have been matched yet."
      >
        view cell(line, field) {
          match field {
            "day" => {
              "{locale.date(line.day)} "
              if line.is_void { <span class="badge">"Void"</span> }
            }
            "amount" => <span class.void={line.is_void}>{dollars(line.amount)}</span>
            else => "{dollars(line.total)}"
          }
        }
      </data_table.Table>
      <data_table.Footer table={@table}/>
    </section>
    <PaymentList pledge={@pledge} rows={@paid} today={@today} may_change={@me.is_manager}/>
  </div>
}
