// Where a tutor starts a reading.
import router
import ../../src/readings
import ./layout { Field, Shell }
import ./verse_views { PassageHint, PassagePreview }

const sample: Str = embed "genesis.txt"

view NewReading() at "/new" in Shell {
  var text = ""

  <title>"Start a reading"</title>
  <header>
    <hgroup>
      <h1>"Start a reading"</h1>
      <p>"You'll be its tutor, and can invite the student and her family next."</p>
    </hgroup>
  </header>
  <form
    on.submit={
      id = await Server.readings.start(form)
      router.push("/readings/{id}/people")
    }
  >
    <div class="columns">
      <Field label="Student's name" name="student_name" required autocomplete="off"/>
      <Field label="Portion" name="title" required placeholder="Bereshit, first aliyah"/>
      <Field label="Date of the service (optional)" name="service_date" type="date"/>
    </div>
    <div>
      <label>
        "Passage"
        <textarea
          class="passage-field"
          name="text"
          dir="auto"
          required
          value={edit @text}
        ></textarea>
      </label>
      <PassageHint/>
    </div>
    <PassagePreview text={@text}/>
    <footer>
      if @text.is_blank() {
        <button type="button" on.click={@text = sample}>"Try it with Genesis 1:1–8"</button>
      }
      <button class="primary">"Start the reading"</button>
    </footer>
  </form>
}
