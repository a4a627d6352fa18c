// What each person can change about their part in a reading.
import router
import widgets/dialog
import ../../src/people
import ../../src/readings
import ./reading_layout { ReadingLayout }

view SettingsScreen(id: Text) at "/readings/{id}/settings" in ReadingLayout {
  live reading = await Server.readings.one(id)

  if @reading.allowed.has(:report) {
    <MelodySetting id={id} saved={@reading.basis.judges_melody}/>
  }
  if @reading.allowed.has(:manage) {
    <div class="card stack">
      <h2>"Passage and details"</h2>
      <p class="muted">
        "You can correct spellings and add verses at any time. A verse that someone has reported on keeps its number and its count of words, and its words can't move."
      </p>
      <div><a class="button" href="/readings/{id}/settings/passage">"Edit the reading"</a></div>
    </div>
    <Deleting id={id} student_name={@reading.details.student_name}/>
  }
  if @reading.allowed.has(:leave) { <Leaving id={id}/> }
}

view MelodySetting(id: Text, saved: Bool) {
  live judges_melody = Server.people.set_judges_melody.pending_for(id)?.judges_melody else saved

  <div class="card stack">
    <h2>"Melody"</h2>
    <label>
      <input
        type="checkbox"
        role="switch"
        checked={@judges_melody}
        on.change={Server.people.set_judges_melody(id, checked)}
      />
      "I can judge melody"
    </label>
    <p class="muted">
      "While this is off, none of your reports counts toward melody, not even your earlier ones. They all still count toward pronunciation."
    </p>
  </div>
}

view Leaving(id: Text) {
  <div class="card stack">
    <h2>"Leaving"</h2>
    <p class="muted">
      "Any reports that you made will stay. To come back, you'll need a new invitation."
    </p>
    <div>
      <button
        on.click={
          if await dialog.confirm("Leave this reading?", accept: "Leave", is_destructive: true) {
            await Server.people.leave(id)
            router.push("/")
          }
        }
      >
        "Leave this reading"
      </button>
    </div>
  </div>
}

view Deleting(id: Text, student_name: Text) {
  <div class="card stack">
    <h2>"Deleting"</h2>
    <p class="muted">
      "This removes the passage, every run-through and every report, for everyone."
    </p>
    <div>
      <button
        class="danger"
        on.click={
          if await dialog.confirm(
            "Delete {student_name}'s reading?",
            detail: "This can't be undone.",
            accept: "Delete",
            is_destructive: true,
          ) {
            await Server.readings.delete(id)
            router.push("/")
          }
        }
      >
        "Delete this reading"
      </button>
    </div>
  </div>
}
