// Writes what a stop is to install, remove and discard, once its drive's load is known.
import ./catalog { Title }
import ./delivery { Discard, NoSpace, Stop }
import ./holdings { Holdings }
import ./inventory { Inventory }
import ./legs { Leg }
import ./needs { Need }
import ./packing { Load }

// How long after a route's last stop its drive has to come back with the inventories.
const time_to_return = 24h * 30

spec fn is_to_install(title: Text, edition: Int, leg: Leg, load: Load) -> Bool {
  load.contents.get(title)?.title.edition == edition
    and not leg.no_space.has(title)
    and any need in leg.needs { need.id == title and need.status is not :confirmed }
}

spec fn can_install(need: Need, leg: Leg, load: Load) -> Bool {
  need.status is not :confirmed and load.contents.has(need.id) and not leg.no_space.has(need.id)
}

// Whether a stop installs just the titles on the drive that its school wants, hasn't confirmed
// and has space for, in the editions that were packed.
pub spec fn installs_needs(stop: Stop, leg: Leg, load: Load) -> Bool {
  (every title, edition in stop.install { is_to_install(title, edition, leg, load) })
    and every need in leg.needs {
      if can_install(need, leg, load) { stop.install.has(need.id) }
    }
}

spec fn is_listing_of(listed: NoSpace, need: Need) -> Bool {
  listed.title == need.id
    and listed.edition == need.title.edition
    and listed.bytes == need.title.bytes
    and listed.is_urgent == need.is_urgent
}

spec fn is_to_discard(file: Discard, no_space: [NoSpace], stored: Inventory) -> Bool {
  stored.editions.get((file.title, file.edition)) == false and any listed in no_space {
    listed.title == file.title and listed.edition == file.edition
  }
}

// Writes a stop's instructions. If a title is on the drive anyway, a school that hasn't confirmed
// it installs it too, in case its own delivery fails. That takes no more room, on the drive or on
// the disk, where it's already promised or is replaced in place.
pub fn stop_for(leg: Leg, load: Load, held: Holdings?, last_stop_at: Moment) -> Stop {
  claim installs_needs(result, leg, load)
  claim result.expected_at == leg.expected_at and result.overdue_at == last_stop_at + 24h * 30

  // It lists just the titles that have no space.
  claim every listed in result.no_space {
    any need in leg.needs { leg.no_space.has(need.id) and is_listing_of(listed, need) }
  }

  claim every need in leg.needs {
    if leg.no_space.has(need.id) {
      any listed in result.no_space { is_listing_of(listed, need) }
    }
  }

  claim every removal in result.remove {
    removal.edition < removal.replaced_by
      and held is some(found)
      and found.is_working((removal.title, removal.replaced_by))
  }

  // Every edition that has been replaced is removed.
  claim if held is some(found) { result.remove == found.removals() }

  // It discards just the editions without space that the stored inventory lists as incomplete.
  claim every file: Discard {
    result.discard.has(file)
      == (held is some(found) and is_to_discard(file, result.no_space, found.stored))
  }

  var install = Map<Text, Int>()
  add_installs(edit install, leg, load, is_urgent: true)
  add_installs(edit install, leg, load, is_urgent: false)
  no_space = leg.needs.filter(need => leg.no_space.has(need.id)).map(no_space_for)

  Stop {
    expected_at: leg.expected_at,
    overdue_at: last_stop_at + time_to_return,
    install,
    remove: if held is some(found) { found.removals() } else { [] },
    discard: if held is some(found) { discards(no_space, found.stored) } else { [] },
    no_space,
  }
}

fn add_installs(edit install: Map<Text, Int>, leg: Leg, load: Load, is_urgent: Bool) {
  claim every title, edition in install {
    (old install).get(title) == edition or is_to_install(title, edition, leg, load)
  }

  claim every title, _ in old install { install.has(title) }
  claim every need in leg.needs {
    if need.is_urgent == is_urgent and can_install(need, leg, load) { install.has(need.id) }
  }

  for need in leg.needs {
    if need.is_urgent != is_urgent or need.status is :confirmed { continue }
    if leg.no_space.has(need.id) { continue }
    if load.contents.get(need.id) is some(packed) { install[need.id] = packed.title.edition }
  }
}

fn no_space_for(need: Need) -> NoSpace {
  Title { edition, bytes, .. } = need.title
  NoSpace { title: need.id, edition, bytes, is_urgent: need.is_urgent }
}

fn discards(no_space: [NoSpace], stored: Inventory) -> List<Discard> {
  claim every file: Discard { result.has(file) == is_to_discard(file, no_space, stored) }

  no_space
    .filter(it => stored.has_incomplete(it.title, it.edition))
    .map(it => Discard { title: it.title, edition: it.edition })
}
