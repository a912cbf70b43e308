import json
import ./helpers { station_of }

// Types 1 and 2 are twins, and the name of 3 ends in a colon.
fn saved() -> Station {
  text = json.encode(station_of([], shelf: "Twin\nFuel pump\nEngine:()"))
  json.decode<Station>(text.replace("Twin", "Fuel  pump"))
}

// The number of the type that a name means in a form, and in an outline. A new one gets 4.
fn meanings(typed: Name) -> (Int, Int) {
  var for_form = saved(), for_outline = saved()
  in_form = find_or_add(edit for_form, Kind { name: typed, minutes: 5 })
  (Int(in_form), Int(find_or_add_outlined(edit for_outline, typed)))
}

test meanings {
  "Fuel  pump"  => (1, 1)
  "Fuel pump"   => (2, 2)
  "Fuel   pump" => (2, 2)
  "FUEL PUMP"   => (1, 1)
  "Engine:"     => (3, 3)
  "Engine"      => (4, 3)
  "Fan"         => (4, 4)
}

test "a new type's name is tidied, and a known type is left as it is" {
  var built = saved()
  _ = find_or_add(edit built, Kind { name: " fuel pump", minutes: 5 })
  expect built == saved()
  added = find_or_add(edit built, Kind { name: " Oil  cooler", minutes: 5 })
  expect built.kinds[added] == Kind { name: "Oil cooler", minutes: 5 }
}

test "a type can't be renamed to be like another, but may be like itself" {
  expect is_taken(saved(), KindId(3), "fuel   pump") and is_taken(saved(), KindId(2), "Fuel pump")
  expect not is_taken(saved(), KindId(3), "ENGINE:") and not is_taken(saved(), KindId(1), "Engine")
}
