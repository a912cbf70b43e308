// Where a part comes from and goes to, in a step of the plan or of the spring list.
import ../rules/layout { PartId, Place }
import ../rules/station { Station }
import ../words

// `station` is how things stand just before the step.
pub view Route(station: Station, part: PartId, to: Place) {
  <dl class="route">
    <dt>"From"</dt>
    <dd>{words.path(station, station.place_of(part))}</dd>
    <dt>"To"</dt>
    <dd>{words.path(station, to)}</dd>
    if station.now.displaced(part, to) is some(outgoing) {
      <dt>"Shelve"</dt>
      <dd>{words.part_name(station, outgoing)}</dd>
    }
  </dl>
}
