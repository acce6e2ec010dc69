// What a school said that its server held at one moment. A damaged copy looks complete here, so ask
// holdings.stet which copies work.
import server/store
import ./catalog { DiskBytes }

// `editions` is by title and edition, and says whether that edition is completely installed.
// package.stet lets only check_in.stet make or change one, so nothing else can vouch for a school.
pub type Inventory {
  pub readonly taken_at: Moment,
  pub readonly editions: Map<(Text, Int), Bool> = Map(),
  pub readonly free_bytes: DiskBytes? = none,
}

pub Inventory is store.Row
pub Inventory is Equal

pub fn Inventory.new(taken_at: Moment, free_bytes: DiskBytes? = none) -> Inventory {
  Inventory { taken_at, free_bytes }
}

// If an edition is listed twice and the lines disagree, it counts as incomplete.
pub fn Inventory.add(edit self, title: Str, edition: Int, is_complete: Bool) {
  key: (Text, Int) = (title, edition)
  @editions[key] = is_complete and (@editions.get(key) else true)
}

pub fn Inventory.has_complete(self, title: Text, edition: Int) -> Bool {
  claim result == (@editions.get((title, edition)) == true)

  @editions.get((title, edition)) else false
}

pub fn Inventory.has_incomplete(self, title: Text, edition: Int) -> Bool {
  @editions.get((title, edition)) == false
}

pub fn Inventory.complete_editions(self, title: Text) -> List<Int> {
  claim every edition: Int {
    result.has(edition) == (@editions.get((title, edition)) == true)
  }

  var complete = List<Int>()
  for (other, edition), is_complete in @editions {
    invariant every found: Int {
      complete.has(found)
        == (@editions.get((title, found)) == true and not _rest.has((title, found)))
    }

    if is_complete and other == title { complete.push(edition) }
  }

  complete
}

pub type Verdict = accepted | not_newer | dated_in_future

// Says whether an inventory takes the place of the stored one. One from the future doesn't, since
// it would shut out every real one until that date. Nor does one whose time `was_refused` before,
// since that's no truer for having passed. Of two with the same time, the first stays.
pub fn judge(taken_at: Moment, stored_at: Moment?, was_refused: Bool, now: Moment) -> Verdict {
  claim if result is :accepted and stored_at is some(stored) { taken_at > stored }
  claim (result is :dated_in_future) == (was_refused or taken_at > now)
  claim if result is :not_newer { stored_at is some(stored) and stored >= taken_at }

  if was_refused or taken_at > now { return :dated_in_future }
  if stored_at is some(stored) and taken_at <= stored { :not_newer } else { :accepted }
}
