// The job as a file, which the author can keep or pass on.
import browser
import json
import ../job { Job }
import ../state/work

pub fn save() {
  Files.download(File([job.to_json(work.saved)], "planter-callouts.json"))
}

// Returns none if the file isn't a job.
pub fn read(file: File) -> Job? { json.try_decode<Job>(await Files.read_text(file) else "") }
