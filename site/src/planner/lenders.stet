// Who lends first, for the plan and for an optional position alike.
import ../rules/layout { PartId }
import ../rules/station { Station }

// The shelf's parts, and then each machine's, starting with the one that matters least. Those that
// are at one site keep their order.
pub fn in_lending_order(station: Station, parts: [PartId]) -> List<PartId> {
  claim is_permutation(result, parts)

  machines = station.by_priority().reversed()
  parts.sorted_by(part => match station.site_of(part) {
    :shelf => -1
    :machine(donor) => machines.find(donor) else panic("every machine has a priority")
  })
}
