// Works out the time of each scene that's timed by a gap.
import ../gaps { BadGap, Gap }
import ../refusal { Mistake, refuse_any }
import ../staging
import ../story_time { StoryTime }
import ../tags { Tagged }

// What the next gap would count from.
type Start = no_scene | chapter_line(line: Int) | scene(StoryTime) | refused_gap

// Gives each scene that's timed by a gap its full time, so that no later pass sees a gap.
pub fn write_out_gaps(take tagged: List<Tagged>) -> List<Tagged> {
  claim succeeds == staging.can_time(old tagged, (old tagged).size)
  claim if succeeds { staging.is_written_out(old tagged, result) }

  // A book without gaps is left just as it was.
  claim if every (_, tag) in old tagged { tag is not :scene_after(_, _) } {
    succeeds and identical(result, old tagged)
  }

  var start = Start.no_scene, mistakes = List<Mistake>()
  for at in 0..tagged.size {
    invariant if mistakes.is_empty() {
      every done in 0..at { staging.is_in_full(old tagged, done, tagged[done]) }
    }

    invariant if mistakes.is_empty() {
      match start {
        :no_scene | :chapter_line(_) => staging.clock(old tagged, at) is none
        :scene(time) => staging.clock(old tagged, at) == Int(time)
        :refused_gap => false
      }
    }

    (place, tag) = tagged[at]
    match tag {
      // A chapter has to keep its times wherever it's moved, so no gap reaches back out of one.
      :heading | :end_of_file => start = :no_scene
      :chapter_line if start is not :no_scene => start = :chapter_line(place.line)
      :scene(time, _) => start = :scene(time)
      :scene_after(gap, is_offstage) if start is not :refused_gap => {
        time = start.time_after(gap) catch e {
          mistakes.push(Mistake { place, message: "{e}" })
          start = :refused_gap
          continue
        }

        tagged[at].1 = :scene(time, is_offstage)
        start = :scene(time)
      }
      else => {}
    }
  }

  refuse_any(mistakes)
  tagged
}

fn Start.time_after(self, gap: Gap) -> StoryTime {
  match self {
    :scene(before) => gap.after(before) else fail BadGap.too_long
    :chapter_line(line) => fail BadGap.below_chapter_line(line)
    :no_scene | :refused_gap => fail BadGap.no_scene_before
  }
}
