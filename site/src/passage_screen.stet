// The passage with nothing marked, to chant from or to follow along.
import ../../src/readings
import ./reading_layout { ReadingLayout }
import ./verse_views { Tikkun }

view PassageScreen(id: Text) at "/readings/{id}" in ReadingLayout {
  live reading = await Server.readings.one(id)

  <Tikkun verses={@reading.verses}/>
}
