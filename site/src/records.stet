// The best that the player has done in each meeting.
import json { Json }
import ./meeting { Meeting, Stars }

// The two may come from different tries, since an early corner can have a large crowd.
pub data Best { points: Int = 0, stars: Stars = 0 }
pub Best is Json

pub data Records { by_meeting: Map<Text, Best> = Map() }
pub Records is Json

// If the records can't be read whole, each day is read by itself. One that's damaged then counts as
// never played, and costs no other.
pub fn read_records(text: Str) -> Records? {
  if json.try_decode<Records>(text) is some(whole) { return whole }
  leniently = json.Options { allow_duplicates: true, keep_deeper_raw: true }
  saved = json.parse_with(text, leniently) catch _ { return none }
  var records = Records {}
  for day in try saved.at("by_meeting").as_object() {
    if json.try_decode<Best>(day.value.json()) is some(best) { records.by_meeting[day.name] = best }
  }

  records
}

pub fn Records.best(self, meeting: Meeting) -> Best { @by_meeting.get(meeting.name) else Best {} }

pub fn Records.add(edit self, meeting: Meeting, points: Int, stars: Stars) {
  claim @best(meeting).points == max(points, (old self).best(meeting).points)
  claim @best(meeting).stars == max(stars, (old self).best(meeting).stars)
  claim every other: Meeting { other == meeting or @best(other) == (old self).best(other) }

  before = @best(meeting)
  @by_meeting[meeting.name] = Best {
    points: max(points, before.points),
    stars: max(stars, before.stars),
  }
}
