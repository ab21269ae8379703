import ./samples { memory, variant }

test "what's said of the whole file is true, wherever reading stops" {
  units = "<tu>{variant("en", "a")}</tu><tu>{variant("fr", "b")}</tu>"
  document = "<?xml version='1.0'?><!DOCTYPE tmx>{memory(units)}"
  at = each(0..document.size)
  damage: List<u8> = each([], ['<', '<'], [0xff])
  file = source.decode(concat([document[..at], damage, document[at..]]))

  summary = tmx.read(file, _ => {})
  counts = layout.summary_lines(summary)
  if counts.contains(" in all") { expect counts.contains("2 units in all") }

  absent = absent_languages(summary, Languages { left: "en", right: "fr" })
  complaint = if absent.is_empty() { "" } else { absence_remark(absent, summary) }
  expect not complaint.contains("no unit has") and not complaint.contains("the file's")
  expect summary.problems.all(problem => not problem.message.contains("the file ends"))
}
