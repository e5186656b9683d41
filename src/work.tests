const now = Moment.epoch()

const unsure_bo = Work { readers: ["bo"] }
const sure_bo = Work { readers: ["bo"], sure_readers: ["bo"] }
const sure_cy = Work { readers: ["cy"], sure_readers: ["cy"] }

test "a work's stage counts only the readers who were unsure of it" {
  readers: List<Text> = ["bo", "cy", "di"]
  expect Work { readers, sure_readers: readers }.stage() == :first_reading
  expect Work { readers, sure_readers: ["bo", "di"] }.stage() == :second_reading
  expect Work { readers, sure_readers: ["bo"] }.awaits_researcher()
}

test "a reader who was unsure of either entry has a doubt of the merged work" {
  expect sure_bo.merged_with(sure_bo, now)?.stage() == :first_reading
  expect sure_bo.merged_with(unsure_bo, now)?.stage() == :second_reading
  expect unsure_bo.merged_with(sure_bo, now)?.stage() == :second_reading
  expect unsure_bo.merged_with(sure_cy, now)?.stage() == :second_reading
}

test "a claim carries over to a merged work that two readers were sure of" {
  hold = Hold { reader: "di", until: now + 1h }
  expect sure_bo.merged_with(Work { ..sure_cy, hold }, now)?.hold == hold
}
