import random
import ../manuscript { events, mistakes, opening }
import ../novels

test "an event reaches whoever is present at that line, or just those that it names" {
  text = opening + """
    @witness boots
    @present cy, ANN
    @says Ann: boots
    @says Ann to Cy, Cy: boots
    @leaves Bob
    @lies Ann: boots
    @witness Cy: BOOTS
    """
  expected: List<Action> = [
    :witness(["Ann", "Bob"]),
    :say("Ann", ["Bob", "Cy"]),
    :say("Ann", ["Cy"]),
    :lie("Ann", ["Cy"]),
    :witness(["Cy"]),
  ]
  expect events(text).map(event => event.action) == expected
  expect events(text).all(event => event.fact == "boots")
}

test "every name in a list counts" {
  text = opening + """
    @present Cy
    @says Ann to Cy, Bob: boots
    @lies Bob to Ann, Cy: boots
    @witness Cy, Ann: boots
    @leaves Bob, Cy
    @says Ann: boots
    """
  expected: List<Action> = [
    :say("Ann", ["Cy", "Bob"]),
    :lie("Bob", ["Ann", "Cy"]),
    :witness(["Cy", "Ann"]),
    :say("Ann", []),
  ]
  expect events(text).map(event => event.action) == expected
}

test "an event is hidden by its tag or by its scene" {
  text = opening
    + "@hidden witness boots\n@witness boots\n"
    + "@offstage 1931-10-03 22:00\n@present Ann\n@witness boots, killer"
  expect events(text).map(event => (event.place.line, event.is_hidden))
    == [(3, true), (4, false), (7, true), (7, true)]
}

test "a scene ends at a heading or with its file, and the next one starts empty" {
  outside = Misplaced.outside_scene
  expect mistakes([opening + "# Two\n@witness boots"]) == ["ch1:4: {outside}"]
  expect mistakes([opening, "@present Cy\n@leaves Ann"]) == ["ch2:1: {outside}", "ch2:2: {outside}"]
  expect mistakes([opening + "@scene 1931-10-04 09:00\n@acts Ann: boots"])
    == ["ch1:4: Ann isn't present"]
}

test "every form of Markdown heading ends a scene" {
  (indent, marks, trailing) = (each("", "   "), each(1, 2, 3, 6), each("", " \t"))
  heading = each(
    "{"#".repeat(marks)} Two",
    "{"#".repeat(marks)} Two ##",
    "Two\n{indent}{"=".repeat(marks)}",
    "Two\n{indent}{"-".repeat(marks)}",
    "Two:\nThe inquest\n{indent}{"=".repeat(marks)}",
  )
  text = "{opening}{each("", "\n")}{indent}{heading}{trailing}\n@witness boots"
  expect mistakes([text]) == ["ch1:{text.lines().size}: {Misplaced.outside_scene}"]
}

test "three or more of one mark end a scene, however they're spaced and wherever they stand" {
  (mark, count, gap) = (each("*", "-", "_"), each(3, 4, 40), each("", " ", "\t\u{a0}"))
  above = each("", "Rain.\n", "Rain.\n\n", "Rain.\u{2028}", "@narrates killer\n")
  row = "{mark}{gap}".repeat(count - 1) + mark + each("", " ")
  text = "{opening}{above}{each("", "\u{feff}     ")}{row}\n@witness boots"
  expect mistakes([text]) == ["ch1:{text.lines().size}: {Misplaced.outside_scene}"]
}

test "no other short row of marks ends a scene" {
  row = List.filled_by(4, _ => each("*", "-", "_", "~", " ")).join("")
  marks = row.replace(" ", "")
  is_break = ["***", "****", "---", "----", "___", "____"].has(marks)
  expect mistakes(["{opening}{row}\n@witness boots"]).is_empty() == not is_break
}

test "a plain title, another ornament or a row that underlines nothing doesn't end a scene" {
  prose = each(
    "--",
    "Rain.\n\n--",
    "Rain.\n\u{a0}\n===",
    "Rain.\n@narrates killer\n--",
    "Rain.\n- -",
    "Rain.\n**",
    "Rain.\n-=-",
    "Rain.\n--- and more rain",
    "***Rain***",
    "Chapter Two",
    "⁂",
    "• • •",
  )
  expect mistakes(["{opening}{prose}\n@witness boots"]).is_empty()
}

test "every tag that can't be followed is reported" {
  text = opening + """
    @witness boot
    @says Ann to Cy: boots
    @says Ann to Ann: boots
    @leaves Cy
    @present Bbo
    @deduction killer: boots, killer
    @offstage 1931-10-04 09:00
    @witness boots
    @narrates boots
    """
  expect mistakes([text]) == [
    "ch1:3: no @fact or @clue declares \"boot\"",
    "ch1:4: Cy isn't present",
    "ch1:5: {Misplaced.tells_self}",
    "ch1:6: Cy isn't present",
    "ch1:7: no @character declares \"Bbo\"",
    "ch1:8: {Misplaced.circular}",
    "ch1:10: {Misplaced.no_witness}",
    "ch1:11: {Misplaced.narrated_offstage}",
  ]
}

fn is_lone_present(line: Str) -> Bool {
  line.starts_with("@present") and not novels.soft_breaks.any(mark => line.contains(mark))
}

test "a mistyped name in any @present of a sound book is its only error" (seed: u32) {
  var rng = random.new(seed)
  var lines = novels.random_lines(edit rng, each(false, true))
  at = novels.pick_line(edit rng, lines, is_lone_present) else return
  var people = lines[at].trim_prefix("@present ").split(',').map(name => Text(name))
  people[rng.below(people.size)] = "Zed"
  lines[at] = "@present {people.join(",")}"
  expect mistakes([lines.join("\n")]) == ["ch1:{at + 1}: no @character declares \"Zed\""]
}

const careless_tags: List<Text> = [
  "@scene 1931-10-03 21:00",
  "@offstage 1931-10-03 22:00",
  "* * *",
  "Chapter 2",
  "@present Ann",
  "@present Zed",
  "@present Bob, Zed, Cy",
  "@leaves Ann",
  "@leaves Cy, Zed",
  "@witness boots",
  "@witness bots",
  "@witness Bob, Cy: boots",
  "@says Ann to Bob: boots",
  "@says Cy to Cy: boots",
  "@lies Bob to Zed: boots",
  "@acts Cy: bots",
  "@acts Zed: boots",
  "@narrates boots",
]

// The other book has everyone in the room from the typo to the end of its scene.
test "after a mistyped @present, a scene has the errors that it would with everyone there" (
  seed: u32,
) {
  var rng = random.new(seed)
  var careless: Text = opening, crowded: Text = opening
  var is_in_scene = true, is_after_typo = false
  for _ in 0..30 {
    tag = careless_tags[rng.below(careless_tags.size)]
    if tag.contains("1931") or tag == "* * *" {
      is_in_scene = tag != "* * *"
      is_after_typo = false
    }

    if is_in_scene and tag.starts_with("@present") and tag.contains("Zed") { is_after_typo = true }
    careless += "{tag}\n"
    crowded += if is_after_typo { "{tag}\u{2028}@present Ann, Bob, Cy\n" } else { "{tag}\n" }
  }

  expect mistakes([careless]) == mistakes([crowded])
}

test "a mistyped name excuses no absence before it, in another scene or from another tag" {
  (typo, absent) = ("no @character declares \"Zed\"", "Cy isn't present")
  expect mistakes([opening + "@acts Cy: boots\n@present Zed"])
    == ["ch1:3: {absent}", "ch1:4: {typo}"]
  expect mistakes([opening + "@present Zed\n@scene +1h\n@acts Cy: boots\n@witness boots"])
    == ["ch1:3: {typo}", "ch1:5: {absent}", "ch1:6: {Misplaced.no_witness}"]
  expect mistakes([opening + "{each("@leaves Zed", "@acts Zed: boots")}\n@acts Cy: boots"])
    == ["ch1:3: {typo}", "ch1:4: {absent}"]
}

test "a deduction has to be declared, though that may come later" {
  deduced = opening + "@deduces Ann: killer"
  expect mistakes([deduced]) == ["ch1:3: no @deduction leads to \"killer\""]
  expect mistakes([deduced, "@deduction killer: boots"]).is_empty()
}
