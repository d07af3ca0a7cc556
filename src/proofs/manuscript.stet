// Terms for the steps that prove `read` right.
part of manuscript

spec fn Stage.has_named(self, known: Names, name: Str) -> Bool {
  known.find_character(name) is some(who) and @present.has(who)
}

// The stage is as the first `done` tags leave it.
spec fn is_stage(known: Names, tagged: [Tagged], done: Int, stage: Stage?) -> Bool {
  open = stage else return staging.setting(tagged, done) == :between_scenes
  staging.setting(tagged, done)
      == (if open.is_offstage { staging.Setting.offstage } else { :on_page })
    and every who: Character {
      open.present.has(who) == staging.is_present(known, tagged, done, who)
    }
}

spec fn is_up_to(known: Names, tagged: [Tagged], done: Int, story: Story, stage: Stage?) -> Bool {
  is_stage(known, tagged, done, stage)
    and (stage is none or story.scenes.size > 0)
    and staging.are_scenes(known, tagged, done, story.scenes)
}
