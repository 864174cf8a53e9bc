import server/scenarios { anonymous }
import ./account { signed_in }
import ./answers { after_four_visits }
import ./gallery { arrive }
import ./main { play }
import ./people { invited }

test "a curator downloads a row for each visit, and a visitor can't" with scenarios {
  play(() => {
    id = after_four_visits(signed_in("admin"))
    _ = arrive(id)
    (curator, _) = invited("cy")
    rows = csv.rows(curator.get("/surveys/{id}/visits.csv").body, ',')

    // The time is left out. The ' keeps a spreadsheet from running an answer as a formula.
    expect rows.map(row => "{row[0]}|{row[2..].join("|")}") == [
      "Visit|First question|Answered|Outcome|Left at|A: Why?|B: Who with?|C: How clear?",
      "1|A|3|finished||The café|Family|5",
      "2|B|2|walked away|A||Family|2",
      "3|C|3|finished||'=Tusks|Alone|5",
      "4|A|0|walked away|A|||",
      "5|B|0|answering||||",
    ]
    expect rows[1][1].starts_with("2027-03-01T09:")
    expect anonymous().get("/surveys/{id}/visits.csv").status() == 401
    expect curator.get("/surveys/unknown/visits.csv").status() == 404
  })
}
