// Reads small books for the tests of each pass.
import ./story { Event }

const cast = "@character Ann\n@character Bob\n@character Cy\n@clue boots\n@fact killer\n"
pub const opening = "@scene 1931-10-03 21:00\n@present Ann, Bob\n"

// The declarations come last, which has to make no difference.
pub fn read_chapters(texts: [Str]) -> Book {
  var files = List<File>()
  for index, text in texts { files.push(File { name: "ch{index + 1}", text }) }
  read(files + [File { name: "cast", text: cast }])
}

pub fn events(text: Str) -> List<Event> {
  read_chapters([text]).story.scenes.flat_map(scene => scene.events)
}

pub fn mistakes(texts: [Str]) -> List<Text> {
  _ = read_chapters(texts) catch e {
    return e.mistakes.map(mistake => "{mistake.place}: {mistake.message}")
  }

  []
}
