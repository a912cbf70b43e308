// The machines side by side, and the shelf below them.
import ../lines
import ../records
import ../words
import ./assembly { Assembly }
import ./machine_card { MachineCard }
import ./spotlight

pub view Board() {
  <div class="board">
    <div class="yard">
      <ul class="machines">
        for id in records.current.by_priority() { <li><MachineCard id={id}/></li> }
      </ul>
    </div>
    <Shelf/>
    <spotlight.Arrow/>
  </div>
}

view Shelf() {
  station = records.current

  <section class="shelf" aria-label="Shelf">
    <h2>"Shelf"</h2>
    <ul>
      for part in station.shelf() {
        <li>
          <Assembly label={words.part_name(station, part)} shown={lines.of_loose(station, part)}/>
        </li>
      }
    </ul>
  </section>
}
