// Rules about saving a ranking. They're stated for the usual key types, since a user's own may lose
// something as it's written, or run the user's code as it's read.

import ./decay { BadSave, Scores }

// Rule 11.
pub proof fn int_keys_are_restored_as_saved(scores: Scores<Int>) {
  claim identical(Scores<Int>.restore(scores.save()), scores)

  maps_go_by_entries()
  prove Scores<Int>.restore(scores.save()) succeeds
  prove Scores<Int>.restore(scores.save()).key_count() == scores.key_count()
}

pub proof fn text_keys_are_restored_as_saved(scores: Scores<Text>) {
  claim identical(Scores<Text>.restore(scores.save()), scores)

  maps_go_by_entries()
  prove Scores<Text>.restore(scores.save()) succeeds
  prove Scores<Text>.restore(scores.save()).key_count() == scores.key_count()
}

// Rule 15.
pub fn restore_int_keys(saved: [u8]) -> Scores<Int> fails BadSave {
  claim never panics

  Scores<Int>.restore(saved)
}

pub fn restore_text_keys(saved: [u8]) -> Scores<Text> fails BadSave {
  claim never panics

  Scores<Text>.restore(saved)
}
