// Lemmas and terms that only the plan's proofs use.
part of plan

spec fn has_tag(noted: Set<Text>, path: Text, tag: Text) -> Bool {
  opaque
  if noted.has(path) {
    tag.bytes == tag_for(path)
  } else {
    names.tag_in(path) is some(found) and found == tag
  }
}

proof fn move_is_its_own(runs: [Run], noted: Set<Text>, listing: Listing, scan: Scan) {
  require is_right_for(runs, noted, listing, scan)
  claim if scan.action is :move(from, to) {
    is_place_of(noted, listing, from, scan.file)
      and listing.has(from)
      and not listing.has(to)
      and scan.dates is not none
      and scan.note.file is some(file)
      and names.is_name_for(to, file)
  }
}

proof fn own_names_are_apart(runs: [Run], noted: Set<Text>, listing: Listing, scans: [Scan]) {
  require every scan in scans {
    is_right_for(runs, noted, listing, scan) and scan.note.file == scan.file
  }

  require scans.all_distinct(scan => scan.file)
  claim moves_are_apart(scans)
  claim every scan in scans {
    if scan.action is :move(_, _) { scan.dates is not none }
  } by {
    move_is_its_own(runs, noted, listing, scan)
  }

  prove every a in 0..scans.size {
    every b in 0..scans.size {
      if scans[a].action is :move(from, to) and scans[b].action is :move(other_from, other_to) {
        to != other_from and (a == b or (from != other_from and to != other_to))
      }
    }
  } by {
    if a != b and scans[a].action is :move(_, target) {
      names.names_differ(scans[a].file, scans[b].file, target)
    }
  }
}
