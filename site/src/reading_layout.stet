// The heading and the links that go around each of a reading's screens.
import icons { Icon }
import router
import ../../src/readings
import ./layout { Shell }
import ./service_date { ServiceDate }

pub view ReadingLayout(id: Text, children: view()) at "/readings/{id}" in Shell {
  live reading = await Server.readings.one(id)
  live details = @reading.details
  live is_marking = router.segments().last() is some("listen" | "correct")

  <title>"{@details.student_name}'s reading"</title>
  <header>
    <hgroup>
      <h1>"{@details.student_name}'s reading"</h1>
      <p><bdi>{@details.title}</bdi> " · with {@reading.tutor_name}"</p>
      if @details.service_date is some(date) { <p><ServiceDate date={date}/></p> }
    </hgroup>
    if @reading.allowed.has(:report) and not @is_marking {
      <a class="button primary" href="/readings/{id}/listen">
        <Icon name={icons.ear}/>"Report a hearing"
      </a>
    }
  </header>
  <nav class="reading-nav" aria-label="This reading">
    if @reading.allowed.has(:see_progress) {
      <SectionLink section="progress" href="/readings/{id}/progress">"Progress"</SectionLink>
    }
    <SectionLink section="" href="/readings/{id}">"Passage"</SectionLink>
    <SectionLink section="run-throughs" href="/readings/{id}/run-throughs">
      "Run-throughs"
    </SectionLink>
    <SectionLink section="reports" href="/readings/{id}/reports">"Reports"</SectionLink>
    if @reading.allowed.has(:see_progress) {
      <SectionLink section="people" href="/readings/{id}/people">"People"</SectionLink>
    }
    <SectionLink section="settings" href="/readings/{id}/settings">"Settings"</SectionLink>
  </nav>
  children()
}

view SectionLink(section: Str, children: view(), ...a) {
  live is_current = (router.segments().get(2) else "") == section

  <a aria-current={if @is_current { "page" }} ...>
    children()
  </a>
}
