// Where a tutor starts a reading, and corrects it later.
import editing { Draft }
import router
import ../../share/passage { Verse }
import ../../src/readings { Setup }
import ./layout { Field, Shell }
import ./reading_layout { ReadingLayout }
import ./verse_views { PlainVerse }

const sample: Str = embed "genesis.txt"

view NewReading() at "/new" in Shell {
  var draft = Draft<Setup>.blank()

  <title>"Start a reading"</title>
  <header>
    <hgroup>
      <h1>"Start a reading"</h1>
      <p>"You'll be its tutor, and can invite the student and her family next."</p>
    </hgroup>
  </header>
  <form
    class="full-form"
    edits={edit @draft}
    key={1}
    on.submit={
      id = await Server.readings.start(form)
      router.push("/readings/{id}/people")
    }
  >
    <SetupFields draft={edit @draft}/>
    <footer>
      if @draft.passage.text().is_blank() {
        <button type="button" on.click={@draft.passage.set(sample)}>
          "Try it with Genesis 1:1–8"
        </button>
      }
      <button class="primary">"Start the reading"</button>
    </footer>
  </form>
}

view EditReading(id: Text) at "/readings/{id}/settings/passage" in ReadingLayout {
  live saved = await Server.readings.setup(id)
  var draft = Draft.of(@saved)

  <form
    class="full-form"
    edits={edit @draft}
    key={id}
    on.submit={
      await Server.readings.update(id, form)
      router.push("/readings/{id}")
    }
  >
    <SetupFields draft={edit @draft}/>
    <footer>
      <button type="button" class="ghost" on.click={router.push("/readings/{id}/settings")}>
        "Cancel"
      </button>
      <button class="primary">"Save changes"</button>
    </footer>
  </form>
}

view SetupFields(edit draft: Draft<Setup>) {
  <div class="columns">
    <Field
      label="Student's name"
      value={edit @draft.details.student_name}
      required
      autocomplete="off"
    />
    <Field
      label="Portion"
      value={edit @draft.details.title}
      required
      placeholder="Bereshit, first aliyah"
    />
    <Field
      label="Date of the service (optional)"
      value={edit @draft.details.service_date}
      type="date"
    />
  </div>
  <div class="columns">
    <div>
      <label>
        "Text of the passage"
        <textarea class="passage-field" dir="auto" required value={edit @draft.passage}></textarea>
      </label>
      <small class="muted">
        "Paste the Hebrew or a transliteration. A verse ends with its line, or at a sof pasuq. Begin the first with its number, such as 12:1, and the rest follow on."
      </small>
    </div>
    <div class="stack preview-column"><PassagePreview text={@draft.passage.text()}/></div>
  </div>
}

type Preview = verses(List<Verse>) | problem(Text)

fn preview_of(text: Str) -> Preview {
  :verses(passage.parse(text) catch problem { return :problem(problem.reason) })
}

// Shows how what the tutor has typed will be divided.
view PassagePreview(text: Str) {
  match preview_of(text) {
    :problem(_) if text.is_blank() => <p class="empty">"Its verses and words will appear here."</p>
    :problem(reason) => <p class="alert warning">{reason}</p>
    :verses(verses) => {
      word_count = verses.sum(verse => verse.words.size)
      <p role="status">
        "{verses.size.with_noun("verse", "verses")} and {word_count.with_noun("word", "words")}"
      </p>
      <div class="passage preview">
        for verse in verses { <PlainVerse verse={verse}/> }
      </div>
    }
  }
}
