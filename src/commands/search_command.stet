// The command that searches saved catalogs.
import cli
import io
import system
import ../search { Cone, Hit, Query, hits_in, sort_nearest_first, write_hits }
import ./command_line { SearchOptions }
import ./failure { Failure, unreadable }
import ./inputs { read_catalog }

pub fn run_search(catalogs: [cli.File], options: SearchOptions) {
  query = Query {
    cone: cone_of(options),
    brighter_than: options.brighter_than,
    unflagged: options.unflagged,
  }

  var hits = List<Hit>(), searched = Set<(Int, Int)>()
  for at, file in catalogs {
    // A file that's named twice would have its entries listed twice.
    stat = io.stat(file.path()) catch e { fail unreadable(e) }
    if stat is some(found) and not searched.add((found.device, found.inode)) { continue }
    hits.append(hits_in(at, read_catalog(file), query))
  }

  sort_nearest_first(edit hits)
  names = catalogs.map(file => "{file.text()}")
  io.with_stdout(add => write_hits(hits, names, row => add(system.raw_name_bytes(row)))) catch e {
    fail Failure { problem: :output_lost, message: "the list is incomplete: {e}" }
  }
}

fn cone_of(options: SearchOptions) -> Cone? {
  Cone { center: try options.near, radius: try options.within }
}
