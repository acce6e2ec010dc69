// Which of a school's copies work, and which old editions those replace.
import ./delivery { Removal, Reports }
import ./inventory { Inventory }

// A school's stored inventory, just as it was sent, with the damage reports that stand there.
// `stored` says what's on the disk, and the methods say what works. A damaged copy doesn't work,
// but it's still complete in `stored`, so it's never taken for a partial file.
pub data Holdings { stored: Inventory, reports: Reports }

pub spec fn Holdings.is_working(self, key: (Text, Int)) -> Bool {
  @stored.editions.get(key) == true and not @reports.has(key)
}

// Most schools have no report, and then there's no need to hash each title.
fn Holdings.is_reported(self, title: Text, edition: Int) -> Bool {
  not @reports.is_empty() and @reports.has((title, edition))
}

pub fn Holdings.has_working(self, title: Text, edition: Int) -> Bool {
  claim result == @is_working((title, edition))

  @stored.has_complete(title, edition) and not @is_reported(title, edition)
}

// Returns the latest edition of each title that works.
pub fn Holdings.latest_working(self) -> Map<Text, Int> {
  claim every title, edition in result { @is_working((title, edition)) }
  claim every (title, edition), _ in @stored.editions {
    if @is_working((title, edition)) { result.get(title) is some(latest) and latest >= edition }
  }

  var latest = Map<Text, Int>()
  for (title, edition), is_complete in @stored.editions {
    is_later = is_complete and edition >= (latest.get(title) else edition)
    if is_later and not @is_reported(title, edition) { latest[title] = edition }
  }

  latest
}

// Returns the editions that the school can delete. A title that's only on its way replaces nothing.
pub fn Holdings.removals(self) -> List<Removal> {
  claim every removal in result {
    removal.edition < removal.replaced_by and @is_working((removal.title, removal.replaced_by))
  }

  // A school that does them all still has each replacement.
  claim every removal in result {
    every other in result {
      other.title != removal.title or other.edition != removal.replaced_by
    }
  }

  // None that has a working successor is kept.
  claim every (title, edition), _ in @stored.editions {
    if any (other, later), _ in @stored.editions {
      other == title and later > edition and @is_working((other, later))
    } {
      any removal in result { removal.title == title and removal.edition == edition }
    }
  }

  latest = @latest_working()
  var removals = List<Removal>()
  for (title, edition), _ in @stored.editions {
    invariant every removal in removals {
      removal.edition < removal.replaced_by and latest.get(removal.title) == removal.replaced_by
    }

    if latest.get(title) is some(replaced_by) and edition < replaced_by {
      removals.push(Removal { title, edition, replaced_by })
    }
  }

  removals
}
