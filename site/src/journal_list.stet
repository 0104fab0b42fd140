// Who did what to a tank or an object.
import locale
import ../../src/journal { Line }

const first_lines = 6

pub view JournalList(lines: [Line]) {
  var shows_all = false
  live count = if @shows_all { lines.size } else { min(first_lines, lines.size) }

  <section>
    <h2>"Journal"</h2>
    <ul class="list journal">
      for line in lines[..@count] {
        <li>
          <div>
            {line.text}
            <small>"{line.author}, {locale.date(line.day)}, {locale.time(line.time_of_day)}"</small>
          </div>
        </li>
      }
    </ul>
    if @count < lines.size {
      <button class="link" on.click={@shows_all = true}>"Show all {lines.size}"</button>
    }
  </section>
}
