// Which type of part a typed name means. Every form and outline asks here.
//
// Names that differ only in their spaces or capitals mean one type. But a saved station may have
// twins, which an earlier version made from a stray space or colon, and it keeps them all.
import ./naming
import ./station { Kind, KindId, Name, Station, default_minutes }

// A form or a copied outline that's filled in with one twin's name has to find that one, so an
// exact match comes first. Any other spacing means the twin that has plain spaces.
pub fn find(station: Station, typed: Str) -> KindId? {
  tidied = naming.tidy(typed)
  spelled(station, typed)
    else spelled(station, tidied)
    else first_alike(station, station.kinds.keys(), tidied)
}

// For a form. A new type gets the tidied name, and a known one keeps its own name and time.
pub fn find_or_add(edit station: Station, typed: Kind) -> KindId {
  find(station, typed.name) else station.add_kind(Kind { ..typed, name: naming.tidy(typed.name) })
}

// An outline drops a colon that has no type after it, whereas a form keeps it. So only here may a
// name mean a saved type that still ends in one.
pub fn find_or_add_outlined(edit station: Station, typed: Name) -> KindId {
  name = naming.tidy(typed)
  find(station, typed)
    else spelled(station, "{name}:")
    else station.add_kind(Kind { name, minutes: default_minutes })
}

// Whether giving a type this name would make it another's twin. Unlike `find`, this makes no
// allowance for an exact match.
pub fn is_taken(station: Station, renamed: KindId, typed: Str) -> Bool {
  others = station.kinds.keys().filter(other => other != renamed)
  first_alike(station, others, typed) is not none
}

fn spelled(station: Station, name: Str) -> KindId? {
  station.kinds.keys().first_where(kind => station.kinds[kind].name == name)
}

fn first_alike(station: Station, kinds: [KindId], name: Str) -> KindId? {
  wanted = naming.key(name)
  kinds.first_where(kind => naming.key(station.kinds[kind].name) == wanted)
}
