// The picked verses by themselves, in large type.
import ../../src/progress
import ./reading_layout { ReadingLayout }
import ./shaded_text { ShadedText }
import ./verse_names { name_of_pick }
import ./verse_views { Tikkun }

view PracticeScreen(id: Text) at "/readings/{id}/progress/practice" in ReadingLayout {
  live standing = await Server.progress.of(id)

  if @standing.to_practice is some(pick) {
    picked = @standing.verses[pick.start..pick.end]
    <div class="stack practice">
      <hgroup>
        <h2>"Practice {name_of_pick(picked)}"</h2>
        <p>"Chant it slowly, and take care over the shaded words."</p>
      </hgroup>
      <ShadedText verses={picked}/>
    </div>
    <div class="stack practice">
      <h2>"Then try it with no hints"</h2>
      <Tikkun verses={picked.map(scored => scored.verse)} starts_as_in_scroll={true}/>
    </div>
  } else {
    <p class="empty">"There are no recent slips, so there's nothing to single out."</p>
  }
}
