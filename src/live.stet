// Keeps a connection up to date while it waits for its next request.
import server/listener
import ./mirror { Mirror }
import ./sheet
import ./state { database }

// What one line of the sheet can take in memory, while a message is being built.
const bytes_per_line = 500

pub shared port Mirrors = Latest { get, set }

pub type Latest { mirror: Frozen<Mirror> }

pub fn Latest.new() -> Latest { Latest { mirror: Frozen.of(Mirror.empty()) } }

fn Latest.get(self) -> Frozen<Mirror> { @mirror }

fn Latest.set(edit self, take latest: Frozen<Mirror>) { @mirror = latest }

// This never waits, so only the first follower to see a change does the work.
fn current_mirror() -> Frozen<Mirror> {
  state = database.state()
  known = Mirrors.get()
  if state.revision > known.revision {
    Mirrors.set(Frozen.of(known.advanced_to(state.revision, sheet.whole(state))))
  }

  Mirrors.get()
}

pub type Follower { seen: Int = mirror.never_seen }

pub fn Follower.new() -> Follower { Follower {} }

// Sends each change as it's saved, until the client sends a line.
pub fn Follower.read_line(
  edit self,
  edit connection: listener.Connection,
  max_size: Int,
) -> List<u8> {
  loop {
    @send_news(edit connection)
    seen = @seen
    change = database.watch(state => state.revision > seen) catch _ {
      fail listener.EndReason.aborted
    }

    connection.mark_idle()
    return connection.read_line_or(max_size, change.key, () => change.is_due()) else continue
  }
}

fn Follower.send_news(edit self, edit connection: listener.Connection) {
  latest = current_mirror()
  if latest.revision == @seen { return }
  connection.reserve_memory(latest.count_news(@seen) * bytes_per_line)
  connection.send(latest.news(@seen))
  @seen = latest.revision
}
