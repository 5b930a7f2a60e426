// Shares out the files that the server may have open, so that connections can't take those that a
// batch needs.
import unix

// README.md asks for this many.
const least_allowed = 4_096

// The store's own files, the listeners and the log take about 70.
const for_the_server = 100

// What the batches that are being saved may hold. One sender's share leaves room for other people's
// small batches.
pub const for_batches = 2_200
pub const for_one_sender = 2_100

// The store holds two for each file until it's saved, and a few for the batch itself.
pub fn for_batch(file_count: Size) -> Size {
  // A batch that needed more would run anyway, by itself.
  claim if file_count <= 999 { result <= for_one_sender <= for_batches }

  2 * file_count + 10
}

pub fn allowed() -> Int {
  :ok(soft, _) = Process.resource_limit(:files) else return least_allowed
  soft
}

// How many connections fit beside the batches. Up to 3/8 of them may be downloads, which hold a
// file too, and the library keeps the last sixteenth of the files from requests.
pub fn max_connections(allowed_files: Int) -> Int {
  claim result >= 1_120
  claim if allowed_files >= least_allowed {
    result + result * 3 / 8 + for_batches + for_the_server <= allowed_files * 15 / 16
  }

  usable = max(allowed_files, least_allowed) / 16 * 15
  (usable - for_batches - for_the_server) / 11 * 8
}
