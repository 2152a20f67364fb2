// `stet eval --cost` counts all the work that a call does, and gives the same count on any machine,
// however busy it is.
import exec { any_argument }
import json

// Runs a line in a file, and returns the work for each of the choices that its `each` makes.
pub fn count(file: Str, line: Str, choices: Size) -> List<Int> {
  report = json.parse(
    exec.output("stet eval {any_argument(file)} --cost --json --for 5m {any_argument(line)}")
  )

  cases = report.at("lines").item(0).at("cases")
  var works = List<Int>()
  for index in 0..choices {
    if cases.item(index).at("ending").text() != "finished" { panic("{line} didn't finish") }
    works.push(cases.item(index).at("work").int())
  }

  works
}
