// The ledger of recorded gifts.
import icons { Icon }
import locale
import extra/data_table { DataTable, Query }
import ../../share/money { dollars }
import ../../src/gifts { GiftRow }
import ./download { save_csv }
import ./layout { Shell }

view GiftsScreen(
  edit search: Text = "",
  edit filter: Text = "",
  edit sort: Text = "",
  edit page: Int = 1,
  edit page_size: Int = 25,
) at "/gifts" in Shell {
  live query = Query {
    search: @search,
    filter: @filter,
    sort: @sort,
    page: @page,
    page_size: @page_size,
  }

  live found = await Server.gifts.list(Query {
    search: @search,
    filter: @filter,
    sort: @sort,
    page: @page,
    page_size: @page_size,
  })

  live columns = gift_columns()
  live table = data_table.table(
    @found.rows,
    gift => "{gift.number}",
    @columns,
    @query,
    default_sort: "-number",
    server_total: @found.total,
    is_loading: @found.query != @query,
    on.query: (@search, @filter, @sort, @page, @page_size) = value.parts(),
  )

  <title>"Gifts"</title>
  <header>
    <hgroup>
      <h1>"Gifts"</h1><p>"They're numbered, and matched, in the order they were recorded."</p>
    </hgroup>
    <a class="button" href="/gifts/import"><Icon name={icons.upload}/>"Import"</a>
    <button on.click={save_csv("gifts.csv", await Server.gifts.as_csv())}>
      <Icon name={icons.download}/>"Download all"
    </button>
  </header>
  <DataTable table={@table} label="Gifts" empty="No gifts have been recorded yet.">
    view cell(gift, field) { <GiftCell gift={gift} field={field}/> }
  </DataTable>
}

pub fn gift_columns() -> List<data_table.Column> {
  [
    data_table.column("number", "Gift"),
    data_table.column("donor", "Donor", sortable: false),
    data_table.column("received", "Received"),
    data_table.column("amount", "Given", numeric: true),
    data_table.column("unlocked", "Matched", sortable: false, numeric: true),
  ]
}

pub view GiftCell(gift: GiftRow, field: Str) {
  match field {
    "number" => <a class="row-link" href="/gifts/{gift.number}">"#{gift.number}"</a>
    "donor" => "{gift.donor}"
    "received" => "{locale.date(gift.received)}"
    "amount" => <span class.void={gift.is_void}>{dollars(gift.amount)}</span>
    _ if gift.is_void => <span class="badge">"Void"</span>
    _ if gift.unlocked == 0 => <span class="muted">"Not matched"</span>
    else => <span class="match">"+{dollars(gift.unlocked)}"</span>
  }
}
