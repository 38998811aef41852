import ./mirror { Mirror, top }
import ./samples { Sketch, mirror_of }
import ./scan { scan_of }
import ./traffic { Traffic }

fn survey_of(take mirror: Mirror, base: List<Text> = []) -> Survey {
  Survey.new(scan_of(mirror), Traffic.new(base), [])
}

test "a link is hidden under each of its addresses, in both spellings" {
  survey = survey_of(mirror_of(["latest -> /v2", "v2/c++ -> /v2", "*/$ -> /*"]), ["pub"])
  expect robots_txt(survey).lines() == [
    "User-agent: *",
    "Disallow: /pub/v2/c++/",
    "Disallow: /pub/v2/c%2B%2B/",
    "Disallow: /pub/latest/c++/",
    "Disallow: /pub/latest/c%2B%2B/",
    "Disallow: /pub/%2A/%24/",
  ]
}

test "the base may be spelled one way and the listings the other" {
  expect robots_txt(survey_of(mirror_of(["c++ -> /"]), ["gtk+"])).lines() == [
    "User-agent: *",
    "Disallow: /gtk+/c++/",
    "Disallow: /gtk%2B/c%2B%2B/",
    "Disallow: /gtk+/c%2B%2B/",
    "Disallow: /gtk%2B/c++/",
  ]
}

test "a crawl that starts below the top is kept from the link too" {
  // It was started at /c++/, and the server lists g++ as g%2B%2B.
  rules = robots_txt(survey_of(mirror_of(["c++/g++ -> /c++"])))
  expect rules.lines().has("Disallow: /c++/g%2B%2B/")
}

test "with no loop, everything is allowed" {
  expect robots_txt(survey_of(mirror_of(["latest -> /v2"]))) == "User-agent: *\nDisallow:\n"
}

test "the rules may fill the 500 KiB that crawlers read, and not a byte more" {
  name = "n".repeat(512_000 - "User-agent: *\nDisallow: //\n".size)
  expect robots_txt(survey_of(mirror_of(["{name} -> /"]))).size == 512_000
  expect robots_txt(survey_of(mirror_of(["{name}n -> /"]))) fails TooManyRules {}
}

test "rules that are nearly all one-letter names may fill it too" {
  deep = "d/".repeat(1000)
  var lines = List<Text>()
  for n in 0..253 { lines.push("{deep}{n.zero_pad(3)} -> /") }
  expect robots_txt(survey_of(mirror_of(lines.map(line => line[..])))).size == 14 + 253 * 2016
}

test "a link with 2^70 addresses is refused" {
  var lines: List<Text> = ["70/self -> /70"]
  for n in 0..70 {
    lines.extend(["{n}/left -> /{n + 1}", "{n}/right -> /{n + 1}"])
  }

  expect robots_txt(survey_of(mirror_of(lines.map(line => line[..])))) fails TooManyRules {}
}

test "a crawler that obeys the rules finishes, and is kept from the excluded links alone" (
  sketch: Sketch,
) {
  survey = survey_of(sketch.mirror())
  mirror = survey.scan.mirror
  rules = robots_txt(survey)
    .lines()
    .filter_map(line => line.strip_prefix("Disallow: "))
    .map(rule => "{rule}")
  var waiting: List<(Int, Text)> = [(top, "/")], seen = Set<Int>()
  while waiting.pop() is some((folder, path)) {
    expect path.count("/") <= mirror.folder_count()
    seen.add(folder)
    for at, edge in mirror.edges {
      if edge.from != folder { continue }
      next = "{path}{edge.name}/"
      is_forbidden = rules.any(rule => next.starts_with(rule))
      expect is_forbidden == survey.is_excluded[at]
      if not is_forbidden { waiting.push((edge.to, next)) }
    }
  }

  expect seen.size == mirror.folder_count()
}
