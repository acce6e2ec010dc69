// What a school's server held at one moment, and what follows from that.
import server/store
import ./catalog { DiskBytes }

// `editions` is by title and edition, and says whether that edition is completely installed.
// package.stet lets only check_in.stet make or add to one, so nothing else can vouch for a school.
pub type Inventory {
  pub readonly taken_at: Moment,
  pub readonly editions: Map<(Text, Int), Bool> = Map(),
  pub readonly free_bytes: DiskBytes? = none,
}

pub Inventory is store.Row
pub Inventory is Equal

pub fn Inventory.new(taken_at: Moment, free_bytes: DiskBytes? = none) -> Inventory {
  Inventory { taken_at, free_bytes }
}

// If an edition is listed twice and the lines disagree, it counts as incomplete.
pub fn Inventory.add(edit self, title: Str, edition: Int, is_complete: Bool) {
  key: (Text, Int) = (title, edition)
  @editions[key] = is_complete and (@editions.get(key) else true)
}

pub fn Inventory.mark_incomplete(edit self, keys: [(Text, Int)]) {
  claim @taken_at == old @taken_at and @free_bytes == old @free_bytes
  claim every key: (Text, Int) {
    @editions.has(key) == (old @editions).has(key)
      and (@editions.get(key) == true) == ((old @editions).get(key) == true and not keys.has(key))
  }

  for key in keys {
    if @editions.has(key) { @editions[key] = false }
  }
}

pub fn Inventory.has_complete(self, title: Text, edition: Int) -> Bool {
  claim result == (@editions.get((title, edition)) == true)

  @editions.get((title, edition)) else false
}

pub fn Inventory.has_incomplete(self, title: Text, edition: Int) -> Bool {
  @editions.get((title, edition)) == false
}

pub fn Inventory.complete_editions(self, title: Text) -> List<Int> {
  claim every edition: Int {
    result.has(edition) == (@editions.get((title, edition)) == true)
  }

  var complete = List<Int>()
  for (other, edition), is_complete in @editions {
    invariant every found: Int {
      complete.has(found)
        == (@editions.get((title, found)) == true and not _rest.has((title, found)))
    }

    if is_complete and other == title { complete.push(edition) }
  }

  complete
}

// Returns the latest edition of each title that's completely installed.
pub fn Inventory.latest_complete(self) -> Map<Text, Int> {
  claim every title, edition in result { @editions.get((title, edition)) == true }
  claim every (title, edition), is_complete in @editions {
    if is_complete { result.get(title) is some(latest) and latest >= edition }
  }

  var latest = Map<Text, Int>()
  for (title, edition), is_complete in @editions {
    if is_complete and edition >= (latest.get(title) else edition) { latest[title] = edition }
  }

  latest
}

pub type Verdict = accepted | not_newer | dated_in_future

// Says whether an inventory takes the place of the stored one. One from the future doesn't, since
// it would shut out every real one until that date. Nor does one whose time `was_refused` before,
// since that's no truer for having passed. Of two with the same time, the first stays.
pub fn judge(taken_at: Moment, stored_at: Moment?, was_refused: Bool, now: Moment) -> Verdict {
  claim if result is :accepted and stored_at is some(stored) { taken_at > stored }
  claim (result is :dated_in_future) == (was_refused or taken_at > now)
  claim if result is :not_newer { stored_at is some(stored) and stored >= taken_at }

  if was_refused or taken_at > now { return :dated_in_future }
  if stored_at is some(stored) and taken_at <= stored { :not_newer } else { :accepted }
}

pub data Removal { title: Text, edition: Int, replaced_by: Int }

// Returns the editions that the school can delete. A title that's only on its way replaces nothing.
pub fn Inventory.removals(self) -> List<Removal> {
  claim every removal in result {
    removal.edition < removal.replaced_by
      and @editions.get((removal.title, removal.replaced_by)) == true
  }

  // A school that does them all still has each replacement.
  claim every removal in result {
    every other in result {
      other.title != removal.title or other.edition != removal.replaced_by
    }
  }

  // None that has a complete successor is kept.
  claim every (title, edition), _ in @editions {
    if any (other, later), is_complete in @editions {
      other == title and later > edition and is_complete
    } {
      any removal in result { removal.title == title and removal.edition == edition }
    }
  }

  latest = @latest_complete()
  var removals = List<Removal>()
  for (title, edition), _ in @editions {
    invariant every removal in removals {
      removal.edition < removal.replaced_by and latest.get(removal.title) == removal.replaced_by
    }

    if latest.get(title) is some(replaced_by) and edition < replaced_by {
      removals.push(Removal { title, edition, replaced_by })
    }
  }

  removals
}
