import extra/data_table { Query }
import server/scenarios { TestClient, anonymous, stored_rows }
import ./donors
import ./importing { donors_in, export_file, import_donors, preview_of, summary }
import ./main { play }
import ./office { open_appeal }

fn changes_in(shown: Preview) -> List<Text> {
  shown.lines.map(line => match line.outcome {
    :accepted(_, change) => "{line.row.number}: {change.name} {line.donor_name}"
    :left_out(why) => "{line.row.number}: {why.first_bytes(30)}"
  })
}

test "past donors are marked, and listed if need be, and no recorded match changes" with scenarios {
  play(() => {
    (office, lines) = (open_appeal(), "Cy Diaz,cy@x.org\nBo Chen,\nAnn Lee,ann@x.org")
    before = stored_rows()
    expect changes_in(office.manager.send(Server.donor_import.preview(donors_in(lines))))
      == ["2: list Cy Diaz", "3: mark Bo Chen", "4: already_marked Ann Lee"]
    expect stored_rows() == before

    expect import_donors(office.manager, lines) == Counts { listed: 1, marked: 1 }
    listed = office.sam.send(Server.donors.list(Query {})).rows
    expect listed.map(it => "{it.name} <{it.email}> {it.gift_count}")
      == ["Ann Lee <ann@x.org> 1", "Bo Chen <> 1", "Cy Diaz <cy@x.org> 0"]
    expect listed.all(it => office.sam.send(Server.donors.one(it.id)).details.gave_before)
    expect office.ledger_from(2) == ["- Bo Chen $50, Acme $50, Bolt $50"]

    marked = stored_rows("donors")
    expect import_donors(office.manager, lines) == Counts { listed: 0, marked: 0 }
    expect stored_rows("donors") == marked
    expect summary(preview_of(office.sam, export_file))[..2]
      == ["4: Cy Diaz $100 $0", "5: Acme Giving, Inc.* $0 $250"]
  })
}

test "each row counts the donors before it, and one that's left out lists nobody" with scenarios {
  play(() => {
    manager = open_appeal().manager
    lines = "Di Fox,di@x.org\nDI FOX,\nDee,di+2@x.org\nDi Fox,di@y.org\nDi Fox,\n"
      + "Bo Chen,bo@x.org\n,eve@x.org\nEve,eve@\nBo  Chen,\nBo Chen,"
    expect changes_in(manager.send(Server.donor_import.preview(donors_in(lines)))) == [
      "2: list Di Fox",
      "3: already_marked Di Fox",
      "4: already_marked Di Fox",
      "5: list Di Fox",
      "6: Several donors have this name,",
      "7: Bo Chen is already on the list",
      "8: It has no name.",
      "9: Its email address doesn't read",
      "10: mark Bo Chen",
      "11: already_marked Bo Chen",
    ]
    expect import_donors(manager, lines) == Counts { listed: 2, marked: 1 }
    expect stored_rows("donors").size == 4
  })
}

test "nothing is imported if a row's donor has changed, or anyone but a manager asks"
    with scenarios {
  play(() => {
    (office, rows) = (open_appeal(), donors_in("Bo Chen,\nCy Diaz,"))
    previewing = Server.donor_import.preview(rows)
    call = Server.donor_import.confirm(rows, Seen.of(office.manager.send(previewing).fingerprint))
    for (caller, status) in [(office.sam, 403), (office.acme, 403), (anonymous(), 401)] {
      expect caller.post_call(previewing).status() == status
      expect caller.post_call(call).status() == status
    }

    _ = office.give("Cy Diaz", 5)
    before = stored_rows("donors")
    expect office.manager.send(call) fails e and e.message.contains("nothing was imported")
    expect stored_rows("donors") == before
  })
}
