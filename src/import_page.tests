// The import screens, as staff see them.
import test_tabs { BrowserTab, css, wait }
import server/scenarios { TestClient, stored_rows }
import ./desk { Proposal }
import ./importing { export_file, file_of, import_as }
import ./main { play }
import ./office { date, open_appeal, record_as }

with scenarios, test_tabs

fn choose(tab: BrowserTab, contents: [u8]) {
  tab.add_file("export.csv", "text/csv", contents)
  tab.type(css("input[type=file]"), "export.csv")
}

fn previewing(staff: TestClient, file: Str) -> BrowserTab {
  tab = staff.open_tab("/gifts")
  tab.click("Import")
  choose(tab, file)
  tab
}

fn figures(tab: BrowserTab) -> Text { tab.texts(css("dd")).join(" ") }

fn column(tab: BrowserTab, number: Int) -> List<Text> {
  tab.texts(css("tbody td:nth-child({number})"))
}

test "the preview shows the totals and each row's match, and confirming records them" {
  play(() => {
    office = open_appeal()
    tab = previewing(office.sam, export_file)
    expect figures(tab) == "4 2 $1,500 $650 4 0 0 0"
    expect tab.texts(css(".list b")) == ["$400", "$250"]
    expect column(tab, 1) == ["4", "5", "3", "2"] and column(tab, 2) == ["A2", "A1", "A3", "A4"]
    expect column(tab, 3).map(it => it.contains("Newcomer")) == [true, true, false, true]
    expect column(tab, 3)[2].starts_with("Ann Lee")
    expect tab.texts(css("tbody p"))[2..6] == [
      "$0 from Acme · Spring match. This is its sponsor's own gift, and it only matches other people's.",
      "$150 from Bolt · New friends. Only $150 is left of its $300 cap.",
      "$150 from Acme · Spring match. This donor has $150 left of its $250 limit per donor.",
      "$0 from Bolt · New friends. It's only for new donors, and this donor has given before.",
    ]
    expect stored_rows("gifts").size == 2

    tab.click("Import 4 gifts")
    expect tab.is_visible("Imported 4 gifts: #3 to #6. That's $1,500 given, which unlocked $650.")
    expect tab.count(css("table")) == 0 and office.matched() == [550, 300]
    tab.click("#3")
    expect tab.is_visible("Reference: A2")
  })
}

test "a file that's refused says why, and takes the last one's preview away" {
  play(() => {
    tab = previewing(open_appeal().sam, export_file)
    choose(tab, export_file.replace("Amount", "Sum"))
    expect tab.is_visible("export.csv can't be imported. Its first row names no Amount column.")
    expect not tab.is_visible("Import 4 gifts")
    choose(tab, concat(["Reference,Name,Amount,Received\nA1,Jos", [u8(0xe9)], ",5,3/1/2027"]))
    expect tab.screen().contains("It isn't UTF-8 text")
    choose(tab, file_of([]))
    expect tab.is_visible("The file has no rows.") and tab.is_disabled("Import 0 gifts")
  })
}

test "the rows that need attention come first, however many others there are" {
  play(() => {
    office = open_appeal()
    _ = import_as(office.sam, export_file)
    others = List.filled_by(60, count => "2027-02-01,B{count},Donor {count},,1,0\n").join("")
    file = export_file.replace("$200.00", "20") + others + "3/1/2027,B0,Di,,1\n3/1/2027,C1,Di,,0"
    tab = previewing(office.sam, file)
    expect figures(tab) == "60 60 $60 $0 66 6 4 3"
    expect column(tab, 1)[..4] == ["3", "66", "67", "6"]
    expect tab.texts(css("tbody p"))[..5] == [
      "Already imported, as gift #5.",
      "Differs That one is $200 on Feb 27, 2027.",
      "Its reference is taken by row 6.",
      "Differs That one is $1 on Feb 1, 2027.",
      "Left out Its amount isn't from $0.01 to $1 billion, written like 1250.5 or $1,250.50.",
    ]
    expect tab.count(css("tbody input")) == 0
  })
}

test "a row whose amount a comma has split needs attention, and is imported once it's mended" {
  play(() => {
    office = open_appeal()
    file = """
      Reference,Name,Received,Amount,Note
      A1,Cy Diaz,2/27/2027,$1,250.50,
      A2,Di Fox,2/27/2027,40,
      A3,Ed Gray,2/27/2027,10
      """
    tab = previewing(office.sam, file)
    expect figures(tab) == "2 2 $50 $100 3 1 0 1" and column(tab, 2) == ["A1", "A2", "A3"]
    tab.click("Import 2 gifts")
    expect office.matched() == [200, 100] and stored_rows("donors").size == 4

    choose(tab, file.replace("$1,250.50", `"$1,250.50"`))
    tab.click("Import 1 gift")
    expect office.ledger_from(3) == [
      "A2 Di Fox $40, Acme $40, Bolt $40",
      "A3 Ed Gray $10, Acme $10, Bolt $10",
      "A1 Cy Diaz $1,250.50, Acme $250, Bolt $200",
    ]
  })
}

test "a value under no column's name, an empty cell too many and 0,250 each need attention" {
  play(() => {
    office = open_appeal()
    file = """
      Reference,Name,Received,Amount,
      A1,Cy Diaz,2/27/2027,$1,250.50
      A2,Di Fox,2/27/2027,"0,250",
      A3,Ed Gray,2/27/2027,0.25,
      A4,Fay Ho,2/27/2027,5,,
      """
    tab = previewing(office.sam, file)
    expect figures(tab) == "1 1 $0.25 $0.50 4 3 0 3"
    tab.click("Import 1 gift")
    expect office.ledger_from(3) == ["A3 Ed Gray $0.25, Acme $0.25, Bolt $0.25"]
  })
}

test "a split row needs attention even if what's left of it looks already imported" {
  play(() => {
    (sam, header) = (open_appeal().sam, "Reference,Name,Received,Amount")
    _ = import_as(sam, "{header}\nA1,Cy Diaz,2/27/2027,$1")
    tab = previewing(sam, "{header}\nA1,Cy Diaz,2/27/2027,$1,250.50")
    expect figures(tab) == "0 0 $0 $0 1 1 0 1" and column(tab, 5)[0].contains("a comma")
  })
}

test "extra cells and a day before 2000 come ahead of a taken reference, and a future day doesn't" {
  play(() => {
    sam = open_appeal().sam
    _ = import_as(sam, file_of(["A1,Cy Diaz,,10,2/27/2027"]))
    tab = previewing(sam, file_of([
      "A1,Cy Diaz,,10,12/31/1999,x",
      "A1,Cy Diaz,,10,12/31/1999",
      ",Di Fox,,5,12/31/1999",
      "A1,Di Fox,,10,2/27/2027",
      "A1,Cy Diaz,,10,3/2/2027",
    ]))
    expect figures(tab) == "0 0 $0 $0 5 5 2 4" and column(tab, 1) == ["2", "3", "4", "6", "5"]
    expect tab.texts(css("tbody p")) == [
      "Left out It has more values than there are columns, so a comma may have split one.",
      "Left out A gift can't be received before January 1, 2000.",
      "Left out A gift can't be received before January 1, 2000.",
      "Already imported, as gift #3.",
      "Differs That one is $10 on Feb 27, 2027.",
      "Already imported, as gift #3.",
    ]
  })
}

test "a row from the year 27 needs attention, leaves its donor new, and can be mended" {
  play(() => {
    office = open_appeal()
    file = file_of(["A1,Cy Diaz,cy@x.org,100,2/26/0027", "A2,Cy Diaz,cy@x.org,60,2/27/2027"])
    tab = previewing(office.sam, file)
    expect figures(tab) == "1 1 $60 $120 2 1 0 1"
    expect column(tab, 5)[0] == "Left out A gift can't be received before January 1, 2000."
    tab.click("Import 1 gift")

    choose(tab, file.replace("0027", "2027"))
    tab.click("Import 1 gift")
    expect office.ledger_from(3)
      == ["A2 Cy Diaz $60, Acme $60, Bolt $60", "A1 Cy Diaz $100, Acme $100, Bolt $100"]
    expect office.matched() == [310, 210]
  })
}

test "a file of 5,001 rows is refused, and one of 5,000 is imported" {
  set_time_limit(5m)
  play(() => {
    office = open_appeal()
    rows = List.filled_by(5_001, count => "B{count},Donor {count},,1,3/1/2027")
    tab = previewing(office.sam, file_of(rows))
    expect tab.screen().contains("It has 5,001 rows, and an import can have up to 5,000.")
    choose(tab, file_of(rows[..5_000]))
    expect figures(tab) == "5,000 5,000 $5,000 $1,100 5,000 0 0 0"
    expect tab.texts(css(".list b")) == ["$850", "$250"]
    tab.click("Import 5,000 gifts")
    expect office.matched() == [1_000, 300] and stored_rows("donors").size == 5_002
  })
}

test "a tick updates the preview, and has to be made again if there's another gift to see" {
  play(() => {
    office = open_appeal()
    tab = previewing(office.sam, file_of([
      "C1,Ann Lee,ann@x.org,100,2/25/2027",
      "C2,Di Fox,,30,2/27/2027",
      "C3,Di Fox,,30,2/27/2027",
    ]))
    (first, last) = ("Row 2 is a separate gift", "Row 4 is a separate gift")
    expect figures(tab) == "1 1 $30 $60 3 2 0 2"
    expect tab.is_visible("It has the same donor, amount and day as gift #1.")
    expect tab.is_visible("It has the same donor, amount and day as row 3.")
    for box in [first, last] { tab.click(box) }
    expect figures(tab) == "3 1 $160 $220 3 0 0 0" and column(tab, 1) == ["2", "4", "3"]
    tab.click(last)
    expect figures(tab) == "2 1 $130 $160 3 1 0 1"
    tab.click(last)

    another = Proposal { ..office.proposal("Ann Lee", 100), day: date("2027-02-25") }
    _ = record_as(office.manager, another, separate_from: [1])
    tab.click("Import 3 gifts")
    expect tab.screen().contains("nothing was imported. Check this new preview")
    expect tab.is_visible("It has the same donor, amount and day as gift #1, gift #3.")
    expect not tab.is_checked(first) and tab.is_checked(last) and stored_rows("gifts").size == 3
    tab.click(first)
    wait(1s)
    tab.click("Import 3 gifts")
    expect office.ledger_from(4)[0] == "C1 Ann Lee $100, Acme $50"
  })
}

test "a preview that's behind its ticks can't be confirmed" {
  play(() => {
    file = file_of(["C1,Ann Lee,,100,2/25/2027", "C2,Di Fox,,30,2/27/2027"])
    tab = previewing(open_appeal().sam, file)
    tab.set_network(:offline)
    tab.click("Row 2 is a separate gift")
    expect tab.is_disabled("Import 1 gift")
    wait(1m)
    expect tab.is_disabled("Import 1 gift") and tab.screen().contains("couldn't be worked out")
    tab.set_network(:ok)
    tab.click("Try again")
    expect tab.is_enabled("Import 2 gifts")
  })
}

test "a stale preview is replaced, a lost reply changes nothing, and the second importer is told" {
  play(() => {
    office = open_appeal()
    tab = previewing(office.sam, export_file)
    _ = office.give("Eve Gray", 10)
    tab.click("Import 4 gifts")
    expect stored_rows("gifts").size == 3 and tab.texts(css("tbody b"))[3] == "$140"

    other = previewing(office.manager, export_file)
    tab.set_network(:lost_reply(1))
    wait(1s)
    tab.click("Import 4 gifts")
    wait(10s)
    expect tab.is_visible("Imported 4 gifts: #4 to #7. That's $1,500 given, which unlocked $640.")
    other.click("Import 4 gifts")
    expect figures(other) == "0 0 $0 $0 4 4 4 0" and stored_rows("gifts").size == 7
    expect column(other, 5) == [4, 5, 6, 7].map(it => "Already imported, as gift #{it}.")
  })
}

test "a sponsor isn't offered an import" {
  play(() => {
    tab = open_appeal().acme.open_tab("/gifts/import")
    expect tab.is_visible("Only staff can import gifts.")
      and not tab.is_visible("Choose a CSV file")
  })
}

// ## Past donors

test "a manager previews past donors, is shown a changed preview again, and confirms it" {
  play(() => {
    office = open_appeal()
    tab = office.manager.open_tab("/donors")
    tab.click("Import past donors")
    file = "name,EMAIL\nCy Diaz,cy@x.org\nBo Chen\nAnnie,ann@x.org\nDi Fox\nEve,eve@"
    choose(tab, file)
    expect figures(tab) == "2 1 1 1" and column(tab, 1) == ["6", "2", "3", "4", "5"]
    expect column(tab, 3) == ["", "Cy Diaz", "Bo Chen", "Ann Lee", "Di Fox"]
    expect column(tab, 4) == [
      "Left out Its email address doesn't read as one.",
      "Newcomer",
      "To be marked",
      "Already marked",
      "Newcomer",
    ]

    _ = office.give("Di Fox", 5)
    tab.click("Import 3 donors")
    expect tab.screen().contains("nothing was imported.") and figures(tab) == "1 2 1 1"
    wait(1s)
    tab.click("Import 3 donors")
    expect tab.is_visible("Listed 1 past donor, and marked 2 already on the list.")
    choose(tab, file)
    expect figures(tab) == "0 0 4 1" and tab.is_disabled("Import 0 donors")
  })
}

test "past donors are offered no import until there's a preview, and a lost reply imports them once" {
  play(() => {
    office = open_appeal()
    tab = office.manager.open_tab("/donors/import")
    tab.set_network(:offline)
    choose(tab, "Name\nBo Chen\nDi Fox")
    wait(1m)
    expect tab.screen().contains("The preview couldn't be worked out.")
    expect tab.texts(css("main button")) == ["Choose a CSV file", "Try again"]
    tab.set_network(:ok)
    tab.click("Try again")
    expect figures(tab) == "1 1 0 0"

    tab.set_network(:lost_reply(1))
    tab.click("Import 2 donors")
    wait(10s)
    expect tab.is_visible("Listed 1 past donor, and marked 1 already on the list.")
    expect stored_rows("donors").size == 3 and office.matched() == [150, 50]
  })
}

test "a refused preview of past donors is taken away until the new one comes" {
  play(() => {
    office = open_appeal()
    tab = office.manager.open_tab("/donors/import")
    choose(tab, "Name\nDi Fox")
    _ = office.give("Di Fox", 5)
    tab.set_network(:late_reply(2s), only: "/_calls/donor_import/preview")
    tab.click("Import 1 donor")
    expect tab.is_visible("Checking the donors…")
    expect tab.is_visible("The donors have changed since the preview, so nothing was imported.")
    expect figures(tab) == "" and not tab.is_visible("Import 1 donor")
    wait(5s)
    expect figures(tab) == "0 1 0 0" and tab.screen().contains("Check this new preview")
  })
}

test "a past donor whose name a comma has split needs attention" {
  play(() => {
    tab = open_appeal().manager.open_tab("/donors/import")
    choose(tab, "Name,Note\nFox, Di,")
    expect figures(tab) == "0 0 0 1" and tab.is_disabled("Import 0 donors")
  })
}

test "staff aren't offered an import of past donors" {
  play(() => {
    tab = open_appeal().sam.open_tab("/donors")
    expect tab.is_visible("Ann Lee") and not tab.is_visible("Import past donors")
    tab.visit("/donors/import")
    expect tab.is_visible("Only a manager can import past donors.")
  })
}
