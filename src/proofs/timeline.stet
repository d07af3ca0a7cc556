// A lemma for the steps that prove `in_page_order` right.
part of timeline

proof fn spots_grow(scenes: [Scene], done: Int, later: Int) {
  require 0 <= done <= later <= scenes.size
  claim spots(scenes, done).is_prefix_of(spots(scenes, later))
  decreases later

  if done < later { spots_grow(scenes, done, later - 1) }
}
