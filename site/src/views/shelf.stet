// The parts that aren't in any machine.
import icons { Icon }
import ../forms/forms
import ../lines
import ../records
import ../rules/layout { Place }
import ../words
import ./assembly { Assembly }
import ./carrying

pub view Shelf() {
  station = records.current

  <section
    class="shelf"
    class.landing={carrying.landing == Place.shelf}
    aria-label="Shelf"
    data-site="shelf"
  >
    <header>
      <h2>"Shelf"</h2>
      <p>
        if station.shelf().is_empty() { "Spares go here, and whatever comes out of a machine." }
      </p>
      <button class="ghost small" on.click={forms.open(:new_part(:shelf))}>
        <Icon name={icons.plus}/>"Add a spare"
      </button>
    </header>
    <ul>
      for part in station.shelf() {
        shown = lines.of_loose(station, part)
        <li style.min-width="{assembly.least_width(shown)}rem">
          <Assembly label={words.part_name(station, part)} shown={shown}/>
        </li>
      }
    </ul>
  </section>
}
