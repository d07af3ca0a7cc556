// Turns a manuscript's files into a story, or lists the mistakes in their tags. Each pass over the
// tags is a module in passes/.
part proofs/manuscript

import ./deceit
import ./names { Names }
import ./passes/declaring { Declarations, declare_names }
import ./passes/falsehoods { find_refuters, unrefuted_falsehoods }
import ./passes/scanning { File, find_tags }
import ./passes/scenes { build_story, undeclared_deductions }
import ./passes/timing { write_out_gaps }
import ./refusal { refuse_any }
import ./staging
import ./story { Fact, Story }
import ./tags { Tagged }

pub data Book { story: Story, names: Names, descriptions: Map<Fact, Text> }

// Every tag can be followed, and the book has just what they describe.
pub spec fn is_book_of(tagged: [Tagged], book: Book) -> Bool {
  (every at in 0..tagged.size { staging.can_follow(book.names, tagged, at) })
    and staging.are_scenes(book.names, tagged, tagged.size, book.story.scenes)
    and staging.are_deductions(book.names, tagged, tagged.size, book.story.deductions)
    and staging.are_clues(tagged, tagged.size, book.story.clues)
    and (every (_, tag) in tagged { staging.keeps_truth_apart(book.names, tagged, tag) })
    and staging.are_refuters(book.names, tagged, tagged.size, book.story.refuters)
    and every _, refuters in book.story.refuters { refuters.size > 0 }
}

// The files are in page order. Each pass needs the one before it to be clean, so
// that one slip isn't reported again at every tag that depends on it.
pub fn read(files: [File]) -> Book {
  // A book with a tag that can't be read or followed gets no verdict.
  claim if succeeds {
    find_tags(files) returns all and write_out_gaps(all) returns timed and is_book_of(timed, result)
  }

  claim if succeeds and find_tags(files) returns all and write_out_gaps(all) returns timed {
    declare_names(timed) returns declared and identical(result.names, declared.names)
  }

  claim if succeeds { deceit.keeps_facts_apart(result.story) }

  tagged = write_out_gaps(find_tags(files))

  // Names are declared for the whole book, so that moving a chapter can't undeclare one.
  Declarations { names: known, descriptions, clues } = declare_names(tagged)
  var story = build_story(known, clues, tagged)
  story.refuters = find_refuters(known, tagged)
  refuse_any(unrefuted_falsehoods(story.refuters, tagged))
  refuse_any(undeclared_deductions(story))
  proof facts_stay_apart(known, tagged, story)
  Book { story, names: known, descriptions }
}

// A book that's accepted is the very same book as it would be with every gap written out.
pub proof fn gaps_change_no_answer(files: [File], in_full: [File]) {
  require find_tags(files) returns all
    and find_tags(in_full) returns written
    and staging.is_written_out(all, written)
  claim if read(files) returns book { read(in_full) returns same and identical(book, same) }
}
