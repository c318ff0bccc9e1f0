// Setting the threshold for disclosure.
import server/test_db
import /src/main { with_server }
import ./helpers/clients { admin, new_account }

with main

test "the threshold is 25% until a reviewer sets it, and nobody else can" {
  with_server(() => {
    (ann, rex) = (new_account("analyst"), new_account("reviewer"))
    for other in [ann, admin()] {
      expect other.put("/threshold", `{"percent":90}`).status() == 403
    }

    expect ann.get("/threshold").body == `{"percent":25.0000,"set_by":null,"set_at":null}`

    expect rex.put("/threshold", `{"percent":100}`).status() == 200
    expect rex.put("/threshold", `{"percent":10.5}`).status() == 200
    expect ann.get("/threshold").contains(`"percent":10.5000,"set_by":3,"set_at":"2027-03-01`)
    kept = test_db.rows("select percent::text || ' by ' || set_by from threshold order by id")
    expect kept.map(row => row[0]) == ["100.0000 by 3", "10.5000 by 3"]
  })
}

test "a threshold is above 0 and at most 100, and is never rounded" {
  with_server(() => {
    rex = new_account("reviewer")
    for percent in ["0", "-1", "100.0001", "25.00001", "1e30", "null"] {
      expect rex.put("/threshold", "\{\"percent\":{percent}}").status() == 400
    }
  })
}
