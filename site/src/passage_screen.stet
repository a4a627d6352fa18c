// The passage with nothing marked, to chant from or to follow along.
import ../../share/passage { Verse }
import ../../share/verse_display { has_any_hebrew }
import ../../src/readings
import ./reading_layout { ReadingLayout }
import ./verse_views { PlainVerse }

view PassageScreen(id: Text) at "/readings/{id}" in ReadingLayout {
  live reading = await Server.readings.one(id)

  <Tikkun verses={@reading.verses}/>
}

// Like the practice book of that name, this shows verses as printed or as they are in the scroll.
pub view Tikkun(verses: List<Verse>, starts_as_in_scroll: Bool = false) {
  var is_as_in_scroll = starts_as_in_scroll

  <div class="stack">
    if verses.any(has_any_hebrew) {
      <label>
        <input type="checkbox" role="switch" checked={edit @is_as_in_scroll}/>
        "As in the scroll, with no vowels or trope"
      </label>
    }
    <div class="passage">
      for verse in verses {
        <PlainVerse verse={verse} is_as_in_scroll={@is_as_in_scroll}/>
      }
    </div>
  </div>
}
