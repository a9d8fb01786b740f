import calls { Edit }
import extra/data_table { Query }
import server/scenarios { anonymous, stored_rows }
import ./desk { Proposal, Unlisted }
import ./donor { Donor }
import ./donors
import ./gifts
import ./importing { confirming, export_file, file_of, import_as, preview_of, rows_in, summary }
import ./main { play }
import ./office { date, from_unlisted, march_terms, open_appeal, record_as }
import ./statements

with scenarios

test "an export is previewed without saving anything, and then recorded oldest first" {
  play(() => {
    office = open_appeal()
    before = stored_rows()
    shown = preview_of(office.sam, export_file)
    expect (shown.gift_count, shown.newcomer_count) == (4, 2) and shown.given == 1_500
    expect shown.pledges.map(it => "{it.sponsor} {it.total}") == ["Acme 400.00", "Bolt 250.00"]
    expect summary(shown) == [
      "4: Cy Diaz* $100 $100",
      "5: Acme Giving, Inc.* $0 $150",
      "3: Ann Lee $150 $0",
      "2: Cy Diaz* $150 $0",
    ]
    expect shown.lines[1].outcome is :accepted(acmes) and acmes.verdicts[0].reason is :own_gift
    expect stored_rows() == before

    expect office.sam.send(confirming(export_file, shown))
      == Imported { first: 3, count: 4, given: 1_500, unlocked: 650 }
    expect office.ledger_from(3) == [
      "A2 Cy Diaz $100, Acme $100, Bolt $100",
      "A1 Acme Giving, Inc. $1,000, Bolt $150",
      "A3 Ann Lee $200, Acme $150",
      "A4 Cy Diaz $200, Acme $150",
    ]
    expect office.sam.send(Server.donors.list(Query {})).rows
        .map(it => "{it.name} <{it.email}> {it.gift_count}")
      == [
        "Acme Giving, Inc. <acme@example.com> 1",
        "Ann Lee <ann@x.org> 2",
        "Bo Chen <> 1",
        "Cy Diaz <cy@x.org> 2",
      ]
    expect office.manager.send(Server.gifts.one(3)).recorded.by == "Sam"
  })
}

test "a reference that's taken, even by a void gift or an earlier row, leaves its row out" {
  play(() => {
    office = open_appeal()
    _ = import_as(office.sam, export_file)
    office.sam.send(Server.gifts.void(3, "Refunded"))
    again = export_file.replace("$200.00", "20") + "2027-03-01,A5,Di Fox,,40,0\r\n".repeat(2)
    ticks: List<Tick> = [Tick { row: 7, separate_from: [:row(6)] }]
    expect summary(preview_of(office.sam, again, ticks: ticks)) == [
      "4: is gift 3",
      "5: is gift 4",
      "3: is gift 5, but differs",
      "2: is gift 6",
      "6: Di Fox* $40 $40",
      "7: is row 6",
    ]
    expect import_as(office.sam, again, ticks: ticks).count == 1
    expect office.ledger_from(7) == ["A5 Di Fox $40, Acme $40, Bolt $40"]
  })
}

test "a taken reference is the first reason, and only an accepted row takes one" {
  play(() => {
    expect summary(preview_of(open_appeal().sam, file_of([
      "B1,,,5,soon",
      "B1,Di Fox,,0,2/26/2027",
      "B1,Di Fox,,5,2/27/2027",
      "B1,,di@,5,2027-02-27",
      "B1,Di Fox,,5,2/28/2027",
      "b1,Di Fox,,6,2/28/2027",
    ])))[1..]
      == [
        "4: Di Fox* $5 $5",
        "5: is row 4",
        "6: is row 4, but differs",
        "7: Di Fox* $6 $6",
        "2: is row 4, but differs",
      ]
  })
}

test "a row goes to the donor with its address, or with none, to the only one with its name" {
  play(() => {
    office = open_appeal()
    file = file_of([
      "B1,Bo Chen,bo@x.org,5,2/27/2027",
      "B2,bo chen,,10,2/27/2027",
      "B3,Ann Lee,,10,2/27/2027",
      "B4,Ann Lee,ann@y.org,10,2/27/2027",
      "B5,Ann Lee,,20,2/27/2027",
    ])
    lines = summary(preview_of(office.sam, file))
    expect lines[0].starts_with("2: Bo Chen is already on the list.")
    expect lines[1..] == [
      "3: Bo Chen $10 $10",
      "4: Ann Lee $10 $0",
      "5: Ann Lee* $10 $10",
      "6: Several donors have this name, so it needs an email address.",
    ]
    expect import_as(office.sam, file).count == 3 and stored_rows("donors").size == 3
  })
}

test "a row that doesn't read, or that the desk would refuse, lists nobody and stops nothing" {
  play(() => {
    office = open_appeal()
    file = file_of([
      "D1,Al,,0,2/27/2027",
      "D2,Bea,,-25,2/27/2027",
      "D3,Cal,,10.005,2/27/2027",
      "D4,Dee,,5,2/30/2027",
      "D5,Eli,,5,2/27/27",
      "D6,Fay,,5,2027-03-02",
      "D7,Cy,cy@,5,2/27/2027",
      ",Gus,,5,2/27/2027",
      "D9,,hal@x.org,5,2/27/2027",
      "{"é".repeat(100)},Ida,,5,2/27/2027",
      "{"x".repeat(101)},Jo,,5,2/27/2027",
      "D12,{"K".repeat(101)},,5,2/27/2027",
      "D13,Lu,,,2/27/2027",
      "D14,Mo,,5,",
      "D15,Ned,,5,2/27/2027,250",
    ])
    bad_amount = "Its amount isn't from $0.01 to $1 billion, written like 1250.5 or $1,250.50."
    bad_date = "Its date isn't a real one, written like 2027-02-27 or 2/27/2027."
    expect summary(preview_of(office.sam, file)) == [
      "2: {bad_amount}",
      "3: {bad_amount}",
      "4: {bad_amount}",
      "8: Its email address doesn't read as one.",
      "9: It has no reference.",
      "10: It has no name.",
      "11: Ida* $5 $5",
      "12: Its reference is over 100 characters.",
      "13: Its name is over 100 characters.",
      "14: It has no amount.",
      "16: It has more values than there are columns, so a comma may have split one.",
      "7: A gift can't be recorded before the day it's received.",
      "5: {bad_date}",
      "6: {bad_date}",
      "15: It has no date.",
    ]
    expect import_as(office.sam, file).count == 1
    expect stored_rows("gifts").size == 3 and stored_rows("donors").size == 3
  })
}

test "a row's values are judged in turn, and then whose it is" {
  play(() => {
    lines = summary(preview_of(open_appeal().sam, file_of([
      ",,,0,3/2/2027",
      "B2,,,0,3/2/2027",
      "B3,Di Fox,di@,0,3/2/2027",
      "B4,Di Fox,,0,3/2/2027",
      "B5,Bo Chen,bo@x.org,5,3/2/2027",
      "B6,Bo Chen,bo@x.org,5,3/1/2027",
    ])))
    expect lines[0].starts_with("7: Bo Chen is already on the list.")
    expect lines[1..] == [
      "2: It has no reference.",
      "3: It has no name.",
      "4: Its email address doesn't read as one.",
      "5: Its amount isn't from $0.01 to $1 billion, written like 1250.5 or $1,250.50.",
      "6: A gift can't be recorded before the day it's received.",
    ]
  })
}

test "a repeat is left out until it's ticked, and a tick covers only what was shown" {
  play(() => {
    office = open_appeal()
    file = file_of([
      "C1,Ann Lee,ann@x.org,100,2/25/2027",
      "C2,Di Fox,,30,2/27/2027",
      "C3,Di Fox,,30,2/27/2027",
    ])
    expect summary(preview_of(office.sam, file))
      == ["2: repeats gift 1", "3: Di Fox* $30 $30", "4: repeats row 3"]
    var ticks: List<Tick> = [
      Tick { row: 2, separate_from: [:gift(1)] },
      Tick { row: 4, separate_from: [:row(3)] },
    ]
    shown = preview_of(office.sam, file, ticks: ticks)
    expect shown.gift_count == 3 and shown.pledges.sum(it => it.total) == 220

    another = Proposal { ..office.proposal("Ann Lee", 100), day: date("2027-02-25") }
    _ = record_as(office.manager, another, separate_from: [1])
    expect office.sam.send(confirming(file, shown, ticks: ticks)) fails e
      and e.message.contains("nothing was imported")
    expect stored_rows("gifts").size == 3 and stored_rows("donors").size == 2
    expect summary(preview_of(office.sam, file, ticks: ticks))[0] == "2: repeats gift 1, gift 3"
    ticks[0].separate_from.push(:gift(3))
    expect import_as(office.sam, file, ticks: ticks).count == 3
  })
}

test "a confirmation is refused if a row's donor, match or reason has changed, and only then" {
  change = each("match", "donor", "reason", "file", "idle pledge", "idle gift", "name")
  play(() => {
    office = open_appeal()
    var file = export_file + "2027-02-25,A0,Bo Chen,,50,0\r\n2027-02-01,A9,Di Fox,,5,0"
    shown = preview_of(office.sam, file)
    unmatched = Proposal { ..from_unlisted("Eve Gray", ""), day: date("2027-02-01") }
    ann = copy office.sam.send(Server.donors.suggest("Ann Lee"))[0]
    match change {
      "match" => { _ = office.give("Eve Gray", 10) }
      "donor" => {
        _ = record_as(office.sam, Proposal {
          ..unmatched,
          giver: :unlisted(Unlisted { name: "Di Fox" }),
        })
      }
      "reason" => office.sam.send(Server.gifts.void(2, "Entered twice"))
      "file" => file = file.replace("A9", "A8")
      "idle pledge" => { _ = office.add_pledge(march_terms(office.acme_id)) }
      "idle gift" => { _ = record_as(office.sam, unmatched) }
      else => {
        renamed = Donor { ..ann.details, name: "Ann B. Lee" }
        _ = office.sam.send(Server.donors.update(ann.id, Edit.of(ann.details, renamed)))
      }
    }

    before = (stored_rows("gifts"), stored_rows("donors"), stored_rows("pledges"))
    if change is "idle pledge" | "idle gift" | "name" {
      expect office.sam.send(confirming(file, shown)).count == 5
    } else {
      expect office.sam.send(confirming(file, shown)) fails e and e.kind is :invalid
      expect (stored_rows("gifts"), stored_rows("donors"), stored_rows("pledges")) == before
    }
  })
}

test "staff find an imported gift by its reference and void it, and sponsors see no reference" {
  play(() => {
    office = open_appeal()
    shown = preview_of(office.sam, export_file)
    for (caller, status) in [(office.acme, 403), (anonymous(), 401)] {
      previewing = Server.gift_import.preview(rows_in(export_file), [])
      expect caller.post_call(previewing).status() == status
      expect caller.post_call(confirming(export_file, shown)).status() == status
    }

    _ = office.sam.send(confirming(export_file, shown))
    for search in ["A3", " a3 "] {
      expect office.sam.send(Server.gifts.list(Query { search })).rows.map(it => it.number) == [5]
    }

    office.sam.send(Server.gifts.void(5, "Refunded"))
    ledger = office.sam.send(Server.gifts.as_csv()).lines()
    expect [0, 1, 5].map(line => Text(ledger[line].cut_last(',').1 else "none"))
      == ["Reference", "", "A3"]

    id = copy shown.pledges[0].id
    statement = office.acme.post_call(Server.statements.lines(id, Query {})).body
    download = office.acme.send(Server.statements.as_csv(id))
    for reference in ["A1", "A2", "A3", "A4"] {
      expect not statement.contains(reference) and not download.contains(reference)
    }
  })
}

test "the download guards a reference that a spreadsheet would change or run" {
  play(() => {
    sam = open_appeal().sam
    file =
      file_of(["007,Cy Diaz,,10,2/27/2027", "=1,Di Fox,,10,2/27/2027", "7,Ed Gray,,10,2/27/2027"])
    expect import_as(sam, file).first == 3
    expect sam.send(Server.gifts.as_csv()).replace("\"", "").lines()[3..] == [
      "3,2027-02-27,Cy Diaz,10.00,20.00,,'007",
      "4,2027-02-27,Di Fox,10.00,20.00,,'=1",
      "5,2027-02-27,Ed Gray,10.00,20.00,,7",
    ]
  })
}

test "addresses that begin with a + are different donors', and a later + still begins a tag" {
  play(() => {
    office = open_appeal()
    file = file_of([
      "P1,Cy Diaz,+15551230001@tmomail.net,250,2/26/2027",
      "P2,Di Fox,+15559870002@tmomail.net,200,2/27/2027",
      "P3,Cy Diaz,+15551230001+gala@TMOMAIL.net,30,2/28/2027",
      "P4,Ann Lee,ann+web@x.org,10,2/28/2027",
    ])
    expect preview_of(office.sam, file).newcomer_count == 2
    _ = import_as(office.sam, file)
    expect office.ledger_from(3) == [
      "P1 Cy Diaz $250, Acme $250, Bolt $250",
      "P2 Di Fox $200, Acme $200",
      "P3 Cy Diaz $30",
      "P4 Ann Lee $10, Acme $10",
    ]
    expect office.matched() == [610, 300]
  })
}
