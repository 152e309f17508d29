// The best that the player has done in each meeting.
import json { Json }
import ./meeting { Meeting, Stars }

// The two may come from different tries, since an early corner can have a large crowd.
pub data Best { points: Int = 0, stars: Stars = 0 }
pub Best is Json

pub data Records { by_meeting: Map<Text, Best> = Map() }
pub Records is Json

pub fn read_records(text: Str) -> Records? { json.try_decode<Records>(text) }

pub fn Records.best(self, meeting: Meeting) -> Best { @by_meeting.get(meeting.name) else Best {} }

pub fn Records.add(edit self, meeting: Meeting, points: Int, stars: Stars) {
  claim @best(meeting).points == max(points, (old self).best(meeting).points)
  claim @best(meeting).stars == max(stars, (old self).best(meeting).stars)
  claim every other: Meeting { other == meeting or @best(other) == (old self).best(other) }

  before = @best(meeting)
  @by_meeting[meeting.name] = Best {
    points: max(points, before.points),
    stars: max(stars, before.stars),
  }
}
