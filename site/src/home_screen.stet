// The readings that someone is part of.
import icons { Icon }
import ../../src/readings { ListedReading }
import ./layout { Shell }

view Home() at "/" in Shell {
  live mine = await Server.readings.mine()

  <header>
    <h1>"Your readings"</h1>
    <a class="button" href="/new"><Icon name={icons.plus}/>"Start a reading"</a>
  </header>
  for reading in @mine { <ReadingCard reading={reading}/> }
}

view ReadingCard(reading: ListedReading) {
  <a class="card reading-card" href="/readings/{reading.id}">
    <h2>{reading.details.student_name}</h2>
    <p>{reading.details.title}</p>
  </a>
}
