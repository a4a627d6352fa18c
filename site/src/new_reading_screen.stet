// Where a tutor starts a reading.
import router
import ../../src/readings
import ./layout { Field, Shell }

view NewReading() at "/new" in Shell {
  <title>"Start a reading"</title>
  <header>
    <hgroup>
      <h1>"Start a reading"</h1>
      <p>"You'll be its tutor, and can invite the student and her family next."</p>
    </hgroup>
  </header>
  <form
    on.submit={
      _ = await Server.readings.start(form)
      router.push("/")
    }
  >
    <div class="columns">
      <Field label="Student's name" name="student_name" required autocomplete="off"/>
      <Field label="Portion" name="title" required placeholder="Bereshit, first aliyah"/>
      <Field label="Date of the service (optional)" name="service_date" type="date"/>
    </div>
    <footer><button class="primary">"Start the reading"</button></footer>
  </form>
}
