// What the saved text has for one day.
type Saved = nothing | good(Best) | damaged(Damage)
type Damage = stars(Int) | points(json.Sample) | record(json.Sample) | odd(Oddity)

table Oddity  | text: Str {
  null_record | "null"
  huge_points | `{"points":1e999,"stars":1}`
  part_points | `{"points":1.5,"stars":1}`
  stars_twice | `{"points":1,"stars":9,"stars":8}`
  half_a_pair | `{"points":"\ud800"}`
}

// None of these can be read as a Best.
fn Damage.text(self) -> Text {
  match self {
    :stars(stars) => json.fill(`{"points":100,"stars":?}`, if 0 <= stars <= 3 { 4 } else { stars })
    :points(value) => json.fill(`{"points":[?],"stars":1}`, value.tree())
    :record(value) => json.fill("?", value.tree().json())
    :odd(oddity) => oddity.text
  }
}

test "each day reads as it was saved, whatever has happened to the others" (
  week: [Saved; 5],
  won: Meeting,
) {
  members = Meeting.all.filter_map(day => match week[Int(day)] {
    :nothing => none
    :good(best) => some("\"{day.name}\":{json.encode(best)}")
    :damaged(damage) => some("\"{day.name}\":{damage.text()}")
  })

  var records = read_records(`{"by_meeting":{` + members.join(",") + "}}") else Records {}
  for day in Meeting.all {
    expect records.best(day) == if week[Int(day)] is :good(best) { best } else { Best {} }
  }

  records.add(won, 3883, 1)
  expect read_records(json.encode(records)) == records
}

test "a day that's there twice, or is nested very deep, costs no other its best" {
  damage = each(`1,"tuesday":2`, "[".repeat(5000) + "]".repeat(5000))
  text = `{"by_meeting":{"tuesday":` + damage + `,"friday":{"points":9000,"stars":2}}}`
  expect read_records(text).map(records => records.best(:friday)) == Best { points: 9000, stars: 2 }
}
