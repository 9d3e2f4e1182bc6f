import ./samples { at, me, plan_of, she }

// Each line is a verb's forms in the order of a plan's cells, with _ for one that isn't known.
fn odd_ones(lines: [Str]) -> List<(Cell, Departure)> {
  var forms = Map<Cell, Text>()
  for number, line in lines {
    cells = plan_of(["v{number}"]).cells()
    for i, form in line.split(' ').list() {
      if form != "_" { forms[cells[i]] = form }
    }
  }

  departures(forms).map((cell, how) => (cell, how))
}

const walk = "purini purinki purin purirqani purirqanki purirqan"
const speak = "rimani rimanki riman rimarqani rimarqanki rimarqan"

test "regular verbs have nothing odd, whatever the case or the spaces" {
  expect odd_ones([]).is_empty()
  expect odd_ones([walk, speak, "Rini rinki\t rin rirqani rirqanki rirqan"]).is_empty()
}

test "an odd ending is found, and doesn't put the regular forms in doubt" {
  expect odd_ones(["takini takinki takin takirani takirqanki takirqan", walk, speak])
    == [(at("v0", me, "past"), :expected("takirqani"))]
}

test "prefixes make a pattern too" {
  read = "ninasoma unasoma anasoma nilisoma ulisoma alisoma"
  cook = "ninapika unapika anapika nilipika ulipika alipika"
  expect odd_ones([read, cook, "ninaimba unaimba anaimba niliimba uliimba akaimba"])
    == [(at("v2", she, "past"), :expected("aliimba"))]
}

test "one witness among several verbs isn't a pattern yet" {
  expect odd_ones(["takini takinki _ takirani", walk, "rimani"]).is_empty()
}

test "with only two verbs, both sides of a disagreement are in doubt" {
  expect odd_ones(["takini takinki takin takirani", walk]).map(it => it.0)
    == [at("v0", me, "past"), at("v1", me, "past")]
}

test "a single verb can still show a form with another stem" {
  expect odd_ones([walk]).is_empty()
  expect odd_ones(["purini purinki purin hamurqani"]) == [(at("v0", me, "past"), :other_stem)]
}

test "no part of a regular table is ever odd" (known: [Bool; 24]) {
  var lines = List<Text>()
  for row, stem in ["puri", "rima", "ri", "llamk'a"] {
    var forms = List<Text>()
    for column, ending in ["ni", "nki", "n", "rqani", "rqanki", "rqan"] {
      forms.push(if known[row * 6 + column] { "{stem}{ending}" } else { "_" })
    }

    lines.push(forms.join(" "))
  }

  expect odd_ones(lines.map(line => line[..])).is_empty()
}

test "one odd form in a full table is found wherever it is, and is the only one" {
  place = each(0..24)
  var lines = List<Text>()
  for row, stem in ["puri", "rima", "taki", "llamkʼa"] {
    var forms = List<Text>()
    for column, ending in ["ni", "nki", "n", "rqani", "rqanki", "rqan"] {
      forms.push(
        if row * 6 + column != place {
          "{stem}{ending}"
        } else {
          each("{stem}{ending}s", "hamu{ending}", "{stem}")
        }
      )
    }

    lines.push(forms.join(" "))
  }

  expect odd_ones(lines.map(line => line[..])).map(it => it.0)
    == [plan_of(["v0", "v1", "v2", "v3"]).cells()[place]]
}

test "any answers at all can be searched, and none is said to differ from itself" (
  stems: [Text; 3],
  endings: [Text; 6],
  strays: List<(u8, Text)>,
) {
  cells = plan_of(["v0", "v1", "v2"]).cells()
  var forms = Map<Cell, Text>()
  for i, cell in cells { forms[cell] = stems[i / 6] + endings[i % 6] }
  for (i, form) in strays { forms[cells[i % 18]] = form }
  for cell, how in departures(forms) { expect how != :expected(forms.get(cell) else "") }
}
