// Keeps each day's best result in the browser.
import storage
import ./game { Game }
import ./records { Records, read_records }

live saved = storage.slot("records", Records {}, from_text: read_records)

pub live so_far = @saved.value

pub fn save(won: Game) {
  @saved.change(it => it.add(won.meeting, won.payoff(), won.stars()))
}
