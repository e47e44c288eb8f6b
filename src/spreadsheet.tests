import test_tabs
import server/scenarios { TestClient }
import ./account { signed_in }
import ./helpers { came_on, enrolled, opened_study, seen_protocol, skip_days }
import ./main { play }
import ./protocols
import ./roster

test "staff download every visit of a study, and none of another's" with scenarios, test_tabs {
  play(() => {
    lead = signed_in("admin")
    study = opened_study(lead)
    skip_days(9)
    _ = came_on(lead, study, "P1", [1, 4, 10])
    _ = came_on(lead, study, "P2", [7])
    _ = came_on(lead, opened_study(lead, "Faces"), "P3", [10])
    tab = lead.open_tab("/studies/{study}")
    tab.click("Download CSV")
    expect tab.downloads()[0].name == "Word pairs.csv"
    expect tab.downloads()[0].text().lines()[1..] == [
      "P1,finished_outside,Learning,2027-03-01,0,yes",
      "P1,finished_outside,Recall,2027-03-04,3,yes",
      "P1,finished_outside,Retest,2027-03-10,9,no",
      "P2,on_track,Learning,2027-03-07,0,yes",
      "P2,on_track,Recall,,,",
      "P2,on_track,Retest,,,",
    ]
  })
}

test "an ID that's pasted with spaces around it is saved without them" with scenarios {
  play(() => {
    lead = signed_in("admin")
    study = opened_study(lead)
    _ = enrolled(lead, study, each("P007 ", "\u{a0}P007\t"))
    expect lead.send(Server.spreadsheet.of_study(study)).lines()[1]
      == "P007,not_started,Learning,,,"
    expect lead.send(Server.roster.of_study(study)).next_code == "P008"
  })
}

// Uses `typed` as an ID and as a session's name, and reads both back from the CSV.
fn expect_cell(lead: TestClient, typed: Str, written: Str) {
  study = opened_study(lead)
  lead.send(Server.protocols.rename_session(study, seen_protocol(lead, study), 0, typed))
  _ = enrolled(lead, study, typed)
  row = csv.rows(lead.send(Server.spreadsheet.of_study(study)), ',')[1]
  expect row[0] == written and row[2] == written
}

test "IDs and sessions' names are written exactly" with scenarios {
  play(() => {
    lead = signed_in("admin")
    for typed in ["007", "E14", "1e3", "3-4", "-5", "true", "'007", "Max's", `a, "b"`, "Zoé"] {
      expect_cell(lead, typed, typed)
    }
  })
}

test "a cell that a spreadsheet could run as a formula is guarded" with scenarios {
  play(() => {
    lead = signed_in("admin")
    for typed in ["=1+1", "+1+1", "-A1", "@SUM(A1)", "='x'!A1"] {
      expect_cell(lead, typed, "'{typed}")
    }

    // Some spreadsheets begin a new cell at a semicolon.
    expect_cell(lead, "x;=1+1", "x;'=1+1")
  })
}

// None of these can begin a formula.
const pieces: List<Text> = ["0", "7", "e", "E", "x", ".", "/", ":", "%", "'", "\"", ",", ";", "é"]
type Piece = Int where 0 <= it < pieces.size

test "any text that has no formula in it is written exactly" (first: Piece, rest: [Piece?; 4])
    with scenarios {
  typed = pieces[first] + rest.filter_map(piece => piece).map(piece => copy pieces[piece]).join("")
  play(() => expect_cell(signed_in("admin"), typed, typed))
}
