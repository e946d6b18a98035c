import ./figures { Edits }
import ./rules/catalog
import ./rules/flaws
import ./rules/parts_list
import ./sample

test "the most deeply nested job reads back" {
  var deep = sample.blank()
  for _ in 0..flaws.max_groups { deep.apply(:add_group([0], "Set", :repeated(999))) }
  job = Job { figure: deep, parts_csv: sample.parts_csv }
  expect json.try_decode<Job>(to_json(job)) == job
}

test "a job that breaks a rule isn't read" {
  text = to_json(Job { figure: sample.half_done(), parts_csv: sample.parts_csv })
  (sound, damaged) = each(
    (`"id":47`, `"id":48`),
    (`"id":47`, `"id":46`),
    (`"id":9,"name"`, `"id":8,"name"`),
    (`"rows":6`, `"rows":0`),
    (`{"repeated":3}`, `"every_row"`),
    (`"number":"FR-100"`, `"number":"KT-430"`),
    (`["FR-100",`, `[null,`),
    (`"places":`, `"typed":["SD-455"],"places":`),
  )

  expect text.contains(sound) and json.try_decode<Job>(text.replace(sound, damaged)) is none
}

test "a job isn't read if an unshown piece has no number, a bad count or another piece's id" {
  var figure = sample.half_done()
  figure.apply(:add_unshown("SD-455", 7, none))
  job = Job { figure: figure, parts_csv: "" }
  text = to_json(job)
  (sound, damaged) = each(
    (`"number":"SD-455",`, ""),
    (`"unshown_count":7`, `"unshown_count":0`),
    (`"unshown_count":7`, `"unshown_count":1000`),
    (`,"unshown_count":7`, ""),
    (`"id":48`, `"id":47`),
    (`"number":"FR-100"`, `"number":"FR-100","unshown_count":1`),
  )

  expect json.try_decode<Job>(text) == job
  expect text.contains(sound) and json.try_decode<Job>(text.replace(sound, damaged)) is none
}

const saved_before_unshown: Str = embed "views/job_with_kit_in_itself.json"

test "a job from before there were unshown pieces is read, and written again, as it was" {
  expect to_json(json.decode<Job>(saved_before_unshown)) == saved_before_unshown.trim()
}

// test/print.mjs prints this job.
const saved_before_typed: Str = embed "finished_job.json"

test "the finished sample, as it was saved before callouts could be typed, opens with none typed" {
  opened = json.decode<Job>(saved_before_typed)
  expect opened.figure == figures.finished() and opened.figure.callouts.typed.is_empty()
  expect to_json(opened) == saved_before_typed.trim()
}

test "a job reads back whole, whatever its list says" (parts_csv: Text) {
  job = Job { figure: sample.half_done(), parts_csv }
  expect json.try_decode<Job>(to_json(job)) == job
}

test "a job reads back whole, however it has been edited" (edits: Edits) {
  job = Job { figure: figures.edited(edits), parts_csv: "" }
  expect json.try_decode<Job>(to_json(job)) == job
}

test "no remark points to a callout that was typed into the file, and whose part isn't in the job" {
  text = to_json(Job { figure: sample.half_done(), parts_csv: "" })
  typed = text.replace(`["FR-100",`, `["KT-999","FR-100",`)
  opened = json.try_decode<Job>(typed)?.figure else panic("it was refused")
  toolbar = catalog.lines(opened, parts_list.parse("Part,Qty,Kit\nFR-100,1,KT-999"))[0]
  expect toolbar.callout == 2
    and catalog.remarks(opened, toolbar) == "Not sold alone. In kit KT-999."
}

test "a file that was changed by hand can't keep a callout from being typed, or bring back the old" {
  text = to_json(Job { figure: sample.half_done(), parts_csv: "" })
  padded = text.replace(`["FR-100",`, `["KT-999","FR-100","FR-100",`)
  var opened = json.decode<Job>(padded).figure
  opened.apply(:set_callout("FR-104", 1))
  opened.apply(:set_callout("FR-100", 120))
  expect opened.callout("FR-104") == 1 and opened.callout("FR-100") == 120
}
