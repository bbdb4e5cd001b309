// Has Linux report what's done to the card's files and their copies. A write through a mapping may
// not change a file's stamp, but it's reported once the writer lets go of the file. Each file has
// its own watch, since one on its folder would miss a write by way of a hard link.
import tasks
import unix { Watch, Watcher }
import ./listing { Entry }
import ./reading { Side }

// Ending a watch takes a place in the system's queue of reports, which usually has 16,384.
const max_unread_endings = 4096

// The reports are queued as things happen, so this only has to be long enough to start a read.
const quiet_time = 5ms

// Some reports were lost, so a write may have gone unseen.
pub type LostTrack {}

pub type Sighting = quiet | disturbed | unwatched

// An id is none if the file couldn't be watched, as when the system has run out of watches.
data Watched { side: Side, path: Text, id: Int? }

// Linux takes a whole path for each watch.
data Lookout { watcher: Watcher, card_path: Path, archive_path: Path }

pub type Watches {
  lookout: Lookout? = none,
  ids: Map<(Side, Text), Int?> = Map(),
  kept: Set<Int> = Set(),
  trial: Watched? = none,
  disturbed: Set<Int> = Set(),
  unread_endings: Int = 0,
  has_lost_track: Bool = false,
}

pub fn Watches.new(card_path: Path, archive_path: Path) -> Watches {
  :ok(watcher) = take Watch.open() else return Watches.off()
  Watches { lookout: Lookout { watcher, card_path, archive_path } }
}

// Leaves every file unwatched.
pub fn Watches.off() -> Watches { Watches {} }

// Watches a file until the next call of this, or for good if `keep` is called first. The system
// has few watches, and any number of files may be tried.
pub fn Watches.try_out(edit self, side: Side, path: Str) {
  // Two names for one file get the same id.
  if @trial.take()?.id is some(id) and not @kept.has(id) { @end(id) }
  if @unread_endings >= max_unread_endings { @read_reports() }

  // A later watch would say nothing about the time since the file was first relied on.
  if not @ids.has((side, Text(path))) { @trial = Watched { side, path, id: @start(side, path) } }
}

pub fn Watches.keep(edit self) {
  watched = @trial.take() else return
  if watched.id is some(id) { @kept.add(id) }
  @ids[(watched.side, watched.path)] = watched.id
}

// Watches each of the card's files for good.
pub fn Watches.keep_card(edit self, originals: [Entry]) {
  for original in originals {
    @try_out(:card, original.path)
    @keep()
  }
}

// Takes in all that has happened so far.
pub fn Watches.catch_up(edit self) fails LostTrack {
  @read_reports()
  if @has_lost_track { fail LostTrack {} }
}

// Says what had been reported of a file by the last `catch_up`.
pub fn Watches.sighting(self, side: Side, path: Str) -> Sighting {
  some(some(id)) = @ids.get((side, Text(path))) else return :unwatched
  if @disturbed.has(id) { :disturbed } else { :quiet }
}

fn Watches.start(self, side: Side, path: Str) -> Int? {
  lookout = try @lookout
  top = if side == :card { lookout.card_path } else { lookout.archive_path }
  :ok(id) = Watch.add(lookout.watcher, try top.inside(path)) else return none
  id
}

fn Watches.end(edit self, id: Int) {
  watcher = @lookout?.watcher else return
  _ = Watch.remove(watcher, id)  // This fails if the file is gone, which has ended the watch too.
  @unread_endings += 1
}

fn Watches.read_reports(edit self) {
  @unread_endings = 0
  while not @has_lost_track and @next_reports() is some(changes) {
    for change in changes {
      if change.kind == :events_lost {
        @has_lost_track = true
      } else if not @disturbed.has(change.id) {
        @disturbed.add(change.id)
        @end(change.id)  // Otherwise a busy writer could keep this loop going.
      }
    }
  }
}

// Returns none once the queue is empty.
fn Watches.next_reports(edit self) -> List<unix.Change>? {
  watcher = try @lookout?.watcher
  (:whole(answer) | :cut_short(answer)) = tasks.within(quiet_time, () => Watch.read(watcher))
  match answer {
    :ok(changes) => changes
    :timed_out => none
    :canceled if not tasks.is_canceled() => []  // The time was up before the read began.
    :canceled | :malformed | :failed(_) => [unix.Change { id: -1, kind: :events_lost }]
  }
}
